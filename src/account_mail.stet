// The mail that shows that an address is someone's: a code to join, and a link to choose a
// password. The server doesn't know which language someone reads, so each is in both.
import smtp
import server/email_codes
import server/members
import server/password_reset
import ./deliveries
import ./mail_settings { Mailer }
import ./state { database }

// Sends the codes to join until the server stops.
pub fn send_codes(mailer: Mailer) {
  email_codes.send_codes(database, (address, code) => send_code(mailer, address, code))
}

// If this fails, it's called again later.
fn send_code(mailer: Mailer, address: smtp.Address, code: Str) {
  text: Text = "{code}\n\n{about_code}\n\n{closing}"
  mailer.send_from_job(address.as_str(), "Su código / Your code to join", text)
}

// Sends the links to choose a password until the server stops.
pub fn send_links(mailer: Mailer) {
  password_reset.send_codes(
    database,
    (member, code) => send_link(mailer, member, code),
    goes_to_name: true,
  )
}

// If this fails, it's called again later, with a new code.
fn send_link(mailer: Mailer, member: members.Member, code: Str) {
  if member.invited {
    subject = "Permisos para un estudio sísmico / Permissions for an earthquake survey"
    deliveries.send(mailer, member, subject, link_text(mailer.site_url, code, about_invitation))
  } else {
    subject = "Cambie su contraseña / Reset your password"
    mailer.send_from_job(member.name, subject, link_text(mailer.site_url, code, about_reset))
  }
}

// A browser doesn't send what follows the # to any server, so the code stays out of access logs.
fn link_text(site_url: Href, code: Str, about: Str) -> Text {
  link: Href = "{site_url}/reset#{code}"
  "{about}\n\n{link}\n\n{closing}"
}

const about_code = """
  Ingrese este código dentro de una hora.
  Enter that code within an hour.
  """

const about_invitation = """
  Un equipo que estudia los sismos le invita a Permisos en la Línea, donde cada propietario decide si se pueden instalar sensores en su terreno, y cuándo. Para elegir una contraseña, abra este enlace dentro de una semana.

  A team that studies earthquakes invites you to Permission Along the Line, where landowners decide whether sensors may go on their land, and when. To choose a password, open this link within a week.
  """

const about_reset = """
  Para elegir una contraseña, abra este enlace dentro de una hora.
  To choose a password, open this link within an hour.
  """

const closing = "Si no esperaba este correo, ignórelo.\nIf you didn't expect it, ignore it.\n"
