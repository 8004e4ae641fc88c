// The page opens in the browser's language. The Spanish is in site/catalogs/es.json.
import router
import ./words

// The link keeps the address's fragment, which may be the code from an invitation.
pub view LanguageLink() {
  if words.is_spanish() {
    <a href="?lang=en#{router.fragment()}" lang="en">"English"</a>
  } else {
    <a href="?lang=es#{router.fragment()}" lang="es">"Español"</a>
  }
}
