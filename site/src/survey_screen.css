#sensors { scroll-margin-top: 4rem }  /* Clears the bar at the top. */
