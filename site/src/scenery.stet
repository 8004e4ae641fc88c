// A valley's hills and rock layers, for decoration. Each fills the positioned box that it's in.

pub view Hills() {
  <svg class="backdrop" viewBox="0 0 100 40" preserveAspectRatio="none" aria-hidden="true">
    <path class="far" d="M0 40V20l9-4 8 5 9-7 6 4 7-8 5 5 4-2 6-8 6 9 4-2 7 7 8-5 9 6 12-4v24z"/>
    <path class="near" d="M0 40V12l5 4 4 1 6 8 6 3 8 6 12 3h18l11-2 8-6 7-2 5-7 5-2 5-5v27z"/>
  </svg>
}

pub view Strata() {
  <svg class="backdrop strata" viewBox="0 0 100 40" preserveAspectRatio="none" aria-hidden="true">
    <path d="M0 0v14C18 18 26 36 48 36S80 22 100 16V0z"/>
    <path d="M0 0v7C20 9 30 25 50 24S78 12 100 8V0z"/>
    <path d="M0 0v2C22 3 32 13 52 12S78 4 100 3V0z"/>
  </svg>
}
