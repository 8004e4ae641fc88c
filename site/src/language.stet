// The page opens in the browser's language. The Spanish is in site/catalogs/es.json.
import locale
import router

// The link keeps the address's fragment, which may be the code from an invitation.
pub view LanguageLink() {
  if locale.language().starts_with("es") {
    <a href="?lang=en#{router.fragment()}" lang="en">"English"</a>
  } else {
    <a href="?lang=es#{router.fragment()}" lang="es">"Español"</a>
  }
}
