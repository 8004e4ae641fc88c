// The frame around what a visitor sees. Most owners arrive here from an email, knowing nothing.
import messages
import ./language { LanguageLink }
import ./scenery { Hills, Strata }
import ./standing { Mark }

table Say  | text: Literal? {
  app_name | `Permission Along the Line`
  about    | `Researchers want to lay small sensors across your valley, to learn how its ground will shake in an earthquake. You decide whether they may use your land, and when.`
}

Say is translated

pub view Entrance(children: view()) {
  <main>
    <div class="stack">
      <div><LanguageLink/></div>
      <h1>{say(:app_name)}</h1>
      <p class="muted">{say(:about)}</p>
      <div class="picture">
        <div class="sky"><Hills/></div>
        <div class="sensors">
          for _ in 0..7 { <Mark standing={:usable}/> }
        </div>
        <div class="ground"><Strata/></div>
      </div>
    </div>
    <div class="stack">children()</div>
  </main>
}
