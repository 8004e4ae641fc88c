{
  "deps/extra/data_table/data_table.Say.table_ascending: {column}, ascending": "{column}, ascendente",
  "deps/extra/data_table/data_table.Say.table_blank: (blank)": "(vacío)",
  "deps/extra/data_table/data_table.Say.table_clear_filters: Clear filters": "Quitar filtros",
  "deps/extra/data_table/data_table.Say.table_clear_selection: Clear selection": "Quitar la selección",
  "deps/extra/data_table/data_table.Say.table_columns: Columns": "Columnas",
  "deps/extra/data_table/data_table.Say.table_descending: {column}, descending": "{column}, descendente",
  "deps/extra/data_table/data_table.Say.table_filter: Filter by {column}": "Filtrar por {column}",
  "deps/extra/data_table/data_table.Say.table_filter_in_use: Filter by {column} ({count, number})": "Filtrar por {column} ({count, number})",
  "deps/extra/data_table/data_table.Say.table_loading: Loading…": "Cargando…",
  "deps/extra/data_table/data_table.Say.table_no: No": "No",
  "deps/extra/data_table/data_table.Say.table_no_matches: No results": "Sin resultados",
  "deps/extra/data_table/data_table.Say.table_no_matches_hint: Try other words, or fewer filters.": "Pruebe con otras palabras o con menos filtros.",
  "deps/extra/data_table/data_table.Say.table_no_rows: Nothing here yet": "Aún no hay nada",
  "deps/extra/data_table/data_table.Say.table_number: {n, number}": "{n, number}",
  "deps/extra/data_table/data_table.Say.table_page_size: Rows per page": "Filas por página",
  "deps/extra/data_table/data_table.Say.table_reset: Reset": "Restablecer",
  "deps/extra/data_table/data_table.Say.table_resize: Resize {column}": "Cambiar el ancho de {column}",
  "deps/extra/data_table/data_table.Say.table_search: Search": "Buscar",
  "deps/extra/data_table/data_table.Say.table_select_all: Select all {total, number}": "Seleccionar las {total, number}",
  "deps/extra/data_table/data_table.Say.table_select_page: Select all rows shown": "Seleccionar las filas visibles",
  "deps/extra/data_table/data_table.Say.table_select_row: Select {row}": "Seleccionar {row}",
  "deps/extra/data_table/data_table.Say.table_selected: {count, number} of {total, number} selected": "{count, number} de {total, number} seleccionadas",
  "deps/extra/data_table/data_table.Say.table_showing: {first, number}–{last, number} of {total, number}": "{first, number}–{last, number} de {total, number}",
  "deps/extra/data_table/data_table.Say.table_sort: Sort by": "Ordenar por",
  "deps/extra/data_table/data_table.Say.table_sort_rank: {column}, sort {rank, number}": "{column}, orden {rank, number}",
  "deps/extra/data_table/data_table.Say.table_unsorted: Default order": "Orden habitual",
  "deps/extra/data_table/data_table.Say.table_yes: Yes": "Sí",
  "deps/extra/data_table/pagination.Say.pagination_next: Next page": "Página siguiente",
  "deps/extra/data_table/pagination.Say.pagination_number: {page, number}": "{page, number}",
  "deps/extra/data_table/pagination.Say.pagination_page: Page {page, number}": "Página {page, number}",
  "deps/extra/data_table/pagination.Say.pagination_pages: Pages": "Páginas",
  "deps/extra/data_table/pagination.Say.pagination_previous: Previous page": "Página anterior",
  "document: Permission Along the Line": "Permisos en la Línea",
  "site/src/account_screen.Say.change: Change password": "Cambiar contraseña",
  "site/src/account_screen.Say.current_password: Current password": "Contraseña actual",
  "site/src/account_screen.Say.is_changed: Your password has been changed.": "Se cambió su contraseña.",
  "site/src/account_screen.Say.new_password: New password": "Contraseña nueva",
  "site/src/account_screen.Say.title: Your account": "Su cuenta",
  "site/src/answer_form.Say.access_example: Gates, dogs, crops, or whom to call first": "Portones, perros, cultivos o a quién llamar antes",
  "site/src/answer_form.Say.access_note: Anything that the crew should know (optional)": "Algo que el equipo deba saber (opcional)",
  "site/src/answer_form.Say.allow: {count, plural, one {Allow} other {Allow all}}": "{count, plural, one {Autorizar} other {Autorizar todos}}",
  "site/src/answer_form.Say.allow_title: When is your land available?": "¿Cuándo está disponible su terreno?",
  "site/src/answer_form.Say.change_dates: Change dates": "Cambiar fechas",
  "site/src/answer_form.Say.change_note: Change note": "Cambiar nota",
  "site/src/answer_form.Say.covered: These dates cover the whole survey. If you can offer more days, that helps in case it has to move.": "Estas fechas cubren todo el estudio. Si puede ofrecer más días, servirán en caso de que haya que moverlo.",
  "site/src/answer_form.Say.more_dates: Add other dates": "Agregar otras fechas",
  "site/src/answer_form.Say.not_covered: The survey needs every day of {dates}. You can still send these dates, in case it moves.": "El estudio necesita todos los días del período {dates}. Puede enviar estas fechas de todos modos, por si se mueve.",
  "site/src/answer_form.Say.refusal_note: A note, if you like. You don't have to give a reason.": "Una nota, si lo desea. No tiene que dar un motivo.",
  "site/src/answer_form.Say.refuse: {count, plural, one {Refuse} other {Refuse all}}": "{count, plural, one {Rechazar} other {Rechazar todos}}",
  "site/src/answer_form.Say.refuse_title: {count, plural, one {Refuse this spot?} other {Refuse these # spots?}}": "{count, plural, one {¿Rechazar este punto?} other {¿Rechazar estos # puntos?}}",
  "site/src/answer_form.Say.remove_dates: Remove these dates": "Quitar estas fechas",
  "site/src/answer_form.Say.saved: Your answer has been saved.": "Se guardó su respuesta.",
  "site/src/answer_form.Say.send_permission: Give permission": "Dar permiso",
  "site/src/answer_form.Say.send_refusal: Send refusal": "Enviar rechazo",
  "site/src/app.Say.go_home: Go to the start": "Ir al inicio",
  "site/src/dates_panel.Say.better: {dates} would do better": "El período {dates} sería mejor",
  "site/src/dates_panel.Say.caption: Each bar is a permission, at its spot's place on the line. Time runs downward, from four weeks before the survey to four weeks after. A spot is usable if it's covered from the top of the band to the bottom.": "Cada barra es un permiso, en el lugar de su punto en la línea. El tiempo avanza hacia abajo, desde cuatro semanas antes del estudio hasta cuatro semanas después. Un punto es utilizable si está cubierto de un borde a otro de la franja.",
  "site/src/dates_panel.Say.no_better: No other {days, plural, one {day} other {# days}} from today on would do better, going by the answers so far.": "Según las respuestas recibidas, ningún otro período de {days, plural, one {# día} other {# días}} desde hoy sería mejor.",
  "site/src/dates_panel.Say.try_dates: Try these dates": "Probar estas fechas",
  "site/src/entrance.Say.about: Researchers want to lay small sensors across your valley, to learn how its ground will shake in an earthquake. You decide whether they may use your land, and when.": "Un equipo de investigación quiere instalar pequeños sensores a lo ancho de su valle, para saber cómo se moverá el suelo en un terremoto. Usted decide si pueden usar su terreno, y cuándo.",
  "site/src/entrance.Say.app_name: Permission Along the Line": "Permisos en la Línea",
  "site/src/field_sheet.Say.available: Available": "Disponible",
  "site/src/field_sheet.Say.distance: Distance (m)": "Distancia (m)",
  "site/src/field_sheet.Say.download: Field sheet": "Hoja de terreno",
  "site/src/field_sheet.Say.email: Email": "Correo",
  "site/src/field_sheet.Say.note: Their note": "Nota",
  "site/src/field_sheet.Say.owner: Owner": "Propietario",
  "site/src/field_sheet.Say.place: Place": "Lugar",
  "site/src/field_sheet.Say.refused_by: Refused earlier by": "Rechazado antes por",
  "site/src/field_sheet.Say.serial: Serial": "Número de serie",
  "site/src/field_sheet.Say.tip: The spots that have a sensor or are usable for the survey's saved dates, with their owners' notes": "Los puntos que tienen un sensor o son utilizables en las fechas guardadas del estudio, con las notas de sus propietarios",
  "site/src/field_sheet.Say.to_do: What to do": "Qué hacer",
  "site/src/forms.Say.cancel: Cancel": "Cancelar",
  "site/src/forms.Say.first_day: First day": "Primer día",
  "site/src/forms.Say.last_day: Last day": "Último día",
  "site/src/gap_list.Say.add_at: Add a spot at {distance}": "Agregar un punto a {distance}",
  "site/src/gap_list.Say.approvals: {count, plural, one {# approval closes it} other {# approvals close it}}": "{count, plural, one {Se cierra con # permiso} other {Se cierra con # permisos}}",
  "site/src/gap_list.Say.between: {start} to {end}": "{start} a {end}",
  "site/src/gap_list.Say.blocked: Blocked": "Bloqueada",
  "site/src/gap_list.Say.critical: No stand-in": "Sin reemplazo",
  "site/src/gap_list.Say.critical_tip: If this spot is refused, the line is blocked.": "Si se rechaza este punto, la línea queda bloqueada.",
  "site/src/gap_list.Say.hole: There's nobody left to ask between {start} and {end}. That takes at least {count, plural, one {# new spot} other {# new spots}}, unless the dates or the answers change.": "No queda a quién preguntar entre {start} y {end}. {count, plural, one {Hace falta al menos # punto nuevo} other {Hacen falta al menos # puntos nuevos}}, salvo que cambien las fechas o las respuestas.",
  "site/src/gap_list.Say.no_gaps: No gap is too wide.": "Ninguna brecha es demasiado ancha.",
  "site/src/gap_list.Say.only: Only {dates}": "Solo {dates}",
  "site/src/gap_list.Say.refused: Refused": "Rechazado",
  "site/src/gap_list.Say.width: {width} wide, which is {excess} over the limit": "Mide {width}, es decir, {excess} sobre el límite",
  "site/src/identity.Say.disabled: Disabled": "Cuenta desactivada",
  "site/src/identity.Say.invited: Invited": "Con invitación",
  "site/src/land_screen.Say.all_at_once: The same answer for all {count} that are waiting:": "La misma respuesta para los {count} pendientes:",
  "site/src/land_screen.Say.allowed: You allowed {dates}.": "Usted autorizó: {dates}.",
  "site/src/land_screen.Say.contact: Questions? {who}": "¿Preguntas? {who}",
  "site/src/land_screen.Say.due_now: The sensor is due to be collected now.": "Corresponde retirar el sensor ahora.",
  "site/src/land_screen.Say.no_land: Nobody has asked about your land yet. If you were expecting a request, check that the researchers have the email address that you signed in with.": "Nadie ha preguntado por su terreno todavía. Si esperaba una solicitud, confirme que el equipo tenga el correo con el que usted ingresó.",
  "site/src/land_screen.Say.other_dates: You allowed {dates}. That doesn't cover the whole survey, so this spot won't be used unless the dates change.": "Usted autorizó: {dates}. Eso no cubre todo el estudio, así que este punto no se usará salvo que cambien las fechas.",
  "site/src/land_screen.Say.other_dates_laid: You allowed {dates}. That doesn't cover the whole survey.": "Usted autorizó: {dates}. Eso no cubre todo el estudio.",
  "site/src/land_screen.Say.over: The dates have passed": "Las fechas ya pasaron",
  "site/src/land_screen.Say.privacy: Only you and the researchers see your answers, and you can change them at any time.": "Solo usted y el equipo de investigación ven sus respuestas, y puede cambiarlas cuando quiera.",
  "site/src/land_screen.Say.proposed: Proposed for {dates} ({days, plural, one {# day} other {# days}})": "Fechas propuestas: {dates} ({days, plural, one {# día} other {# días}})",
  "site/src/land_screen.Say.refused: You refused this spot.": "Usted rechazó este punto.",
  "site/src/land_screen.Say.sensor: A sensor has been here since {date}.": "Hay un sensor aquí desde el {date}.",
  "site/src/land_screen.Say.sensor_from: A sensor was here from {first} to {last}, and has been collected.": "Hubo un sensor aquí del {first} al {last}, y ya fue retirado.",
  "site/src/land_screen.Say.sensor_on: A sensor was here on {date}, and has been collected.": "Hubo un sensor aquí el {date}, y ya fue retirado.",
  "site/src/land_screen.Say.stays_until: The sensor may stay until {date}.": "El sensor puede quedarse hasta el {date}.",
  "site/src/land_screen.Say.title: My land": "Mi terreno",
  "site/src/land_screen.Say.to_answer: {count, plural, =0 {All answered. Thank you!} one {# spot to answer} other {# spots to answer}}": "{count, plural, =0 {Todo respondido. ¡Gracias!} one {# punto por responder} other {# puntos por responder}}",
  "site/src/land_screen.Say.unanswered: Waiting for your answer.": "Esperamos su respuesta.",
  "site/src/layout.Say.sign_in_again: Sign in again": "Vuelva a ingresar",
  "site/src/line_drawing.Say.drawing: The line": "La línea",
  "site/src/line_drawing.Say.gap: Too wide for now": "Muy ancha por ahora",
  "site/src/line_drawing.Say.hole: Blocked": "Bloqueada",
  "site/src/line_drawing.Say.sensors: In the ground": "Instalados",
  "site/src/line_drawing.Say.to_ask: Ask next": "Pedir ahora",
  "site/src/line_drawing.Say.urgent: Collect now": "Retirar ahora",
  "site/src/line_drawing.Say.zoom: Zoom": "Acercar",
  "site/src/owner_table.Say.asked: Last emailed": "Último correo",
  "site/src/owner_table.Say.email: Send email": "Enviar correo",
  "site/src/owner_table.Say.email_to: Send email to {name}": "Enviar correo a {name}",
  "site/src/owner_table.Say.flagged: Ask next": "Pedir ahora",
  "site/src/owner_table.Say.no_owners: Owners are listed here once they have a spot.": "Los propietarios aparecen aquí cuando tienen un punto.",
  "site/src/owner_table.Say.owners: Owners": "Propietarios",
  "site/src/owner_table.Say.sent: An email is on its way to {name}.": "Va un correo en camino a {name}.",
  "site/src/owner_table.Say.spots: Spots": "Puntos",
  "site/src/owner_table.Say.unanswered: Unanswered": "Sin respuesta",
  "site/src/owner_table.Say.undelivered: Email not delivered": "Correo no entregado",
  "site/src/paste_form.Say.add: Add spots": "Agregar puntos",
  "site/src/paste_form.Say.added: Added {count, plural, one {# spot} other {# spots}}.": "{count, plural, one {Se agregó # punto} other {Se agregaron # puntos}}.",
  "site/src/paste_form.Say.example: 1200, Walnut grove, Rosa Tapia, rosa@example.com": "1200, Nogales, Rosa Tapia, rosa@example.com",
  "site/src/paste_form.Say.help: Copy four columns from a spreadsheet or a CSV file: the distance in meters, the place, the owner's name and their email. Owners who are new here are mailed an invitation.": "Copie cuatro columnas de una planilla o un archivo CSV: la distancia en metros, el lugar, el nombre del propietario y su correo. Los propietarios nuevos recibirán una invitación.",
  "site/src/paste_form.Say.rows: Rows": "Filas",
  "site/src/paste_form.Say.title: Paste spots": "Pegar puntos",
  "site/src/people_screen.Say.about: Landowners are invited as you list their spots. Invite anyone else here.": "Los propietarios reciben una invitación cuando usted agrega sus puntos. Invite aquí a los demás.",
  "site/src/people_screen.Say.actions: Actions": "Acciones",
  "site/src/people_screen.Say.actions_for: Change {email}": "Modificar a {email}",
  "site/src/people_screen.Say.admin: Admin": "Administrador",
  "site/src/people_screen.Say.admin_warning: Researchers see every answer. An admin can also demote or disable any other admin, including you.": "Los investigadores ven todas las respuestas. Un administrador también puede quitar el rol o desactivar a cualquier otro administrador, incluso a usted.",
  "site/src/people_screen.Say.disable: Disable": "Desactivar",
  "site/src/people_screen.Say.enable: Enable": "Activar",
  "site/src/people_screen.Say.invite: Invite": "Invitar",
  "site/src/people_screen.Say.invite_someone: Invite someone": "Invitar a alguien",
  "site/src/people_screen.Say.landowner: Landowner": "Propietario",
  "site/src/people_screen.Say.person: Person": "Persona",
  "site/src/people_screen.Say.researcher: Researcher": "Investigador",
  "site/src/people_screen.Say.role: Role": "Rol",
  "site/src/people_screen.Say.set_role: Change role to {role}": "Cambiar rol a {role}",
  "site/src/people_screen.Say.their_email: Their email": "Correo",
  "site/src/people_screen.Say.their_name: Their name": "Nombre",
  "site/src/people_screen.Say.their_role: Their role": "Rol",
  "site/src/people_screen.Say.title: People": "Personas",
  "site/src/people_screen.Say.withdraw: Withdraw invitation": "Retirar invitación",
  "site/src/reset_screens.Say.back: Back": "Volver",
  "site/src/reset_screens.Say.choose: Choose a password": "Elija una contraseña",
  "site/src/reset_screens.Say.email: Email": "Correo",
  "site/src/reset_screens.Say.forgot: Forgot your password?": "¿Olvidó su contraseña?",
  "site/src/reset_screens.Say.is_set: Your password has been set.": "Se guardó su contraseña.",
  "site/src/reset_screens.Say.link_sent: If that address has an account, a link is on its way. We send at most one every ten minutes. If your invitation has expired, ask to be invited again.": "Si ese correo tiene una cuenta, va un enlace en camino. Enviamos como máximo uno cada diez minutos. Si su invitación venció, pida una nueva.",
  "site/src/reset_screens.Say.new_link: Get a new link": "Pedir otro enlace",
  "site/src/reset_screens.Say.password: Password": "Contraseña",
  "site/src/reset_screens.Say.send_link: Send a link": "Enviar un enlace",
  "site/src/reset_screens.Say.set_password: Set password": "Guardar contraseña",
  "site/src/reset_screens.Say.sign_in: Sign in with it": "Ingresar con ella",
  "site/src/sensor_form.Say.already_laid: It's already in the ground": "Ya está instalado",
  "site/src/sensor_form.Say.collect: Record as collected": "Registrar como retirado",
  "site/src/sensor_form.Say.collect_at: Record as collected at {distance}": "Registrar como retirado a {distance}",
  "site/src/sensor_form.Say.collect_question: Has {serial} been taken out of the ground at {distance}?": "¿Ya se retiró {serial} del punto a {distance}?",
  "site/src/sensor_form.Say.laid: {serial} is recorded as laid.": "{serial} quedó registrado como instalado.",
  "site/src/sensor_form.Say.lay: Lay a sensor": "Instalar un sensor",
  "site/src/sensor_form.Say.lay_at: Lay a sensor at {distance}": "Instalar un sensor a {distance}",
  "site/src/sensor_form.Say.no_permission: There's no permission to lay a sensor here": "No hay permiso para instalar un sensor aquí",
  "site/src/sensor_form.Say.only_if_laid: {reason} Nothing has been saved. Only record this sensor if it's already in the ground.": "{reason} No se guardó nada. Registre este sensor solo si ya está instalado.",
  "site/src/sensor_form.Say.record: Record as laid today": "Registrar como instalado hoy",
  "site/src/sensor_form.Say.serial: Serial": "Número de serie",
  "site/src/sensor_form.Say.was_collected: {serial} is recorded as collected.": "{serial} quedó registrado como retirado.",
  "site/src/sensor_log.Say.collected_at: Collected (Chile time)": "Retiro (hora de Chile)",
  "site/src/sensor_log.Say.collected_by: Collected by": "Retirado por",
  "site/src/sensor_log.Say.distance: Distance (m)": "Distancia (m)",
  "site/src/sensor_log.Say.download: Sensor log": "Registro de sensores",
  "site/src/sensor_log.Say.laid_at: Laid (Chile time)": "Instalación (hora de Chile)",
  "site/src/sensor_log.Say.laid_by: Laid by": "Instalado por",
  "site/src/sensor_log.Say.owner: Owner": "Propietario",
  "site/src/sensor_log.Say.place: Place": "Lugar",
  "site/src/sensor_log.Say.serial: Serial": "Número de serie",
  "site/src/sensor_log.Say.tip: Every sensor that has been laid, and who laid and collected it": "Todos los sensores que se han instalado, y quién instaló y retiró cada uno",
  "site/src/sensor_table.Say.distance: Distance": "Distancia",
  "site/src/sensor_table.Say.no_tasks: No sensor is in the ground, and no spot is usable yet.": "No hay sensores instalados, y aún no hay puntos utilizables.",
  "site/src/sensor_table.Say.owner: Owner": "Propietario",
  "site/src/sensor_table.Say.place: Place": "Lugar",
  "site/src/sensor_table.Say.record: Record": "Registrar",
  "site/src/sensor_table.Say.sensors: Sensors": "Sensores",
  "site/src/sensor_table.Say.serial: Serial": "Número de serie",
  "site/src/sensor_table.Say.to_do: What to do": "Qué hacer",
  "site/src/shell.Say.land: My land": "Mi terreno",
  "site/src/shell.Say.people: People": "Personas",
  "site/src/shell.Say.sign_out: Sign out": "Salir",
  "site/src/shell.Say.surveys: Surveys": "Estudios",
  "site/src/sign_in.Say.as_visitor: Continue as a visitor": "Seguir como visitante",
  "site/src/sign_in.Say.code: Code": "Código",
  "site/src/sign_in.Say.code_sent: We've emailed you a code.": "Le enviamos un código por correo.",
  "site/src/sign_in.Say.create_account: Create an account": "Crear una cuenta",
  "site/src/sign_in.Say.email: Email": "Correo",
  "site/src/sign_in.Say.join: Join": "Registrarse",
  "site/src/sign_in.Say.name: Name": "Nombre",
  "site/src/sign_in.Say.session_ended: Your session has ended.": "Su sesión terminó.",
  "site/src/sign_in.Say.sign_in: Sign in": "Ingresar",
  "site/src/sign_in.Say.uncertain: Your account may have been created. If you can't sign in, try again.": "Puede que su cuenta se haya creado. Si no puede ingresar, inténtelo de nuevo.",
  "site/src/sign_in.Say.welcome: Welcome": "Le damos la bienvenida",
  "site/src/spot_dialog.Say.answered: Answered": "Respondido",
  "site/src/spot_dialog.Say.change: Edit": "Editar",
  "site/src/spot_dialog.Say.close: Close": "Cerrar",
  "site/src/spot_dialog.Say.in_ground: {serial}, since {date}": "{serial}, desde el {date}",
  "site/src/spot_dialog.Say.refused_by: Refused earlier by": "Rechazado antes por",
  "site/src/spot_dialog.Say.remove: Remove": "Quitar",
  "site/src/spot_dialog.Say.remove_detail: Its owner will no longer see it. A permission for it is erased, but a refusal is remembered.": "Su propietario dejará de verlo. Si tiene un permiso, se borra, pero un rechazo queda registrado.",
  "site/src/spot_dialog.Say.remove_question: Remove the spot at {distance}?": "¿Quitar el punto a {distance}?",
  "site/src/spot_dialog.Say.remove_spot: Remove spot": "Quitar punto",
  "site/src/spot_dialog.Say.sensor: Sensor": "Sensor",
  "site/src/spot_dialog.Say.standing: For the survey's dates": "En las fechas del estudio",
  "site/src/spot_dialog.Say.to_do: What to do": "Qué hacer",
  "site/src/spot_form.Say.add: Add spot": "Agregar punto",
  "site/src/spot_form.Say.add_title: Add a spot": "Agregar un punto",
  "site/src/spot_form.Say.distance: Distance from the start (m)": "Distancia desde el inicio (m)",
  "site/src/spot_form.Say.edit_title: Edit spot": "Editar punto",
  "site/src/spot_form.Say.erases_answer: The owner has answered for this spot as it is. Any change erases that answer, and they'll have to give a new one.": "El propietario respondió por este punto tal como está. Cualquier cambio borra esa respuesta, y tendrá que dar otra.",
  "site/src/spot_form.Say.keeps_refusal: The owner has refused this spot. That stands if you only describe it differently, and whenever they have a spot at this distance.": "El propietario rechazó este punto. El rechazo se mantiene si solo cambia la descripción, y siempre que esa persona tenga un punto a esta distancia.",
  "site/src/spot_form.Say.known_owner: That's {name}.": "Es {name}.",
  "site/src/spot_form.Say.new_owner: They're new here, so we'll mail them an invitation.": "Aún no tiene cuenta, así que le enviaremos una invitación.",
  "site/src/spot_form.Say.owner_email: Owner's email": "Correo del propietario",
  "site/src/spot_form.Say.owner_hint: Type an email, or search by name": "Escriba un correo o busque por nombre",
  "site/src/spot_form.Say.owner_name: Owner's name": "Nombre del propietario",
  "site/src/spot_form.Say.place: Place, as its owner would know it": "Lugar, como lo conoce su propietario",
  "site/src/spot_form.Say.place_example: The corner of the orchard, by the canal": "La esquina del huerto, junto al canal",
  "site/src/spot_form.Say.save: Save": "Guardar",
  "site/src/spot_table.Say.distance: Distance": "Distancia",
  "site/src/spot_table.Say.no_spots: There are no spots yet. List more than you need, so that one refusal doesn't break the line.": "Aún no hay puntos. Agregue más de los necesarios, para que un rechazo no corte la línea.",
  "site/src/spot_table.Say.place: Place": "Lugar",
  "site/src/spot_table.Say.spots: Spots": "Puntos",
  "site/src/spot_table.Say.standing: Standing": "Estado",
  "site/src/standing.Say.other_dates: Other dates": "Otras fechas",
  "site/src/standing.Say.owner_disabled: Owner disabled": "Propietario desactivado",
  "site/src/standing.Say.refused: Refused": "Rechazado",
  "site/src/standing.Say.unanswered: Unanswered": "Sin respuesta",
  "site/src/standing.Say.usable: Usable": "Utilizable",
  "site/src/survey_form.Say.contact: Whom owners can ask": "A quién pueden consultar",
  "site/src/survey_form.Say.contact_example: A name and a phone number": "Un nombre y un teléfono",
  "site/src/survey_form.Say.create: Create survey": "Crear estudio",
  "site/src/survey_form.Say.delete: Delete": "Eliminar",
  "site/src/survey_form.Say.delete_detail: This also deletes {spots, plural, one {# spot} other {# spots}} and {answers, plural, one {# answer} other {# answers}}, and can't be undone.": "Esto también elimina {spots, plural, one {# punto} other {# puntos}} y {answers, plural, one {# respuesta} other {# respuestas}}, y no se puede deshacer.",
  "site/src/survey_form.Say.delete_log: The sensor log goes too, so download it first if you need it.": "También se elimina el registro de sensores, así que descárguelo antes si lo necesita.",
  "site/src/survey_form.Say.delete_question: Delete {name}?": "¿Eliminar {name}?",
  "site/src/survey_form.Say.delete_survey: Delete survey": "Eliminar estudio",
  "site/src/survey_form.Say.edit_survey: Edit survey": "Editar estudio",
  "site/src/survey_form.Say.end_detail: Owners agreed to where the line starts, and to what they were told. Any change to those leaves every allowed spot unanswered again. Refusals stay, and nobody is emailed.": "Los propietarios aceptaron el inicio de la línea y lo que se les explicó. Cualquier cambio en eso deja otra vez sin respuesta todos los puntos autorizados. Los rechazos se mantienen, y no se envía ningún correo.",
  "site/src/survey_form.Say.end_name: The line ends at": "La línea termina en",
  "site/src/survey_form.Say.end_permissions: {count, plural, one {Save and end it} other {Save and end them}}": "{count, plural, one {Guardar y anularlo} other {Guardar y anularlos}}",
  "site/src/survey_form.Say.end_question: {count, plural, one {End # permission?} other {End # permissions?}}": "{count, plural, one {¿Anular # permiso?} other {¿Anular # permisos?}}",
  "site/src/survey_form.Say.gap_limit: Widest gap (m)": "Brecha máxima (m)",
  "site/src/survey_form.Say.length: Length (m)": "Largo (m)",
  "site/src/survey_form.Say.new_survey: New survey": "Nuevo estudio",
  "site/src/survey_form.Say.purpose: What owners should know": "Lo que deben saber los propietarios",
  "site/src/survey_form.Say.purpose_example: What the sensors are like, how you'll get to them, and what the survey is for": "Cómo son los sensores, cómo llegarán a ellos y para qué sirve el estudio",
  "site/src/survey_form.Say.start_name: The line starts at": "La línea empieza en",
  "site/src/survey_screen.Say.add_spot: Add a spot": "Agregar un punto",
  "site/src/survey_screen.Say.dates: Dates": "Fechas",
  "site/src/survey_screen.Say.due_now: {count, plural, one {# sensor} other {# sensors}} to collect now": "{count, plural, one {# sensor} other {# sensores}} por retirar ahora",
  "site/src/survey_screen.Say.first_step: Start by listing the possible spots": "Empiece por agregar los puntos posibles",
  "site/src/survey_screen.Say.first_step_help: Add them one at a time, or paste them from a spreadsheet.": "Agréguelos de a uno, o péguelos desde una planilla.",
  "site/src/survey_screen.Say.gaps: Gaps to close ({count})": "Brechas ({count})",
  "site/src/survey_screen.Say.outline: {dates} · {length} long · gaps of up to {limit}": "{dates} · {length} de largo · brechas de hasta {limit}",
  "site/src/survey_screen.Say.owners: Owners ({count})": "Propietarios ({count})",
  "site/src/survey_screen.Say.sensors: Sensors": "Sensores",
  "site/src/survey_screen.Say.spots: Spots ({count})": "Puntos ({count})",
  "site/src/surveys_screen.Say.due_now: {count, number} to collect now": "{count, number} por retirar ahora",
  "site/src/surveys_screen.Say.in_ground: {count, plural, one {# sensor} other {# sensors}} in the ground": "{count, plural, one {# sensor instalado} other {# sensores instalados}}",
  "site/src/surveys_screen.Say.no_surveys: There are no surveys yet. Start one by saying how long its line is, and how wide a gap you can tolerate.": "Aún no hay estudios. Para empezar uno, indique el largo de su línea y la brecha máxima que puede tolerar.",
  "site/src/surveys_screen.Say.progress: {spots, plural, =0 {No spots yet} one {{answers} of # spot answered} other {{answers} of # spots answered}}": "{spots, plural, =0 {Aún sin puntos} one {{answers} de # punto con respuesta} other {{answers} de # puntos con respuesta}}",
  "site/src/surveys_screen.Say.title: Surveys": "Estudios",
  "site/src/task.Say.collect_by: Collect by {date}": "Retirar a más tardar el {date}",
  "site/src/task.Say.collect_now: Collect now": "Retirar ahora",
  "site/src/task.Say.lay: Lay": "Instalar",
  "site/src/task.Say.not_started: The survey hasn't started.": "El estudio aún no comienza.",
  "site/src/task.Say.not_today: The owner hasn't allowed today.": "El propietario no autorizó el día de hoy.",
  "site/src/task.Say.not_whole_period: The owner hasn't allowed every day of the survey.": "El propietario no autorizó todos los días del estudio.",
  "site/src/task.Say.over: The survey is over.": "El estudio ya terminó.",
  "site/src/task.Say.owner_disabled: The owner's account is disabled.": "La cuenta del propietario está desactivada.",
  "site/src/task.Say.refused: The spot is refused.": "El punto está rechazado.",
  "site/src/task.Say.spare: Spare": "De reserva",
  "site/src/task.Say.unanswered: The spot is unanswered.": "El punto está sin respuesta.",
  "site/src/trial.Say.adopt: Adopt these dates": "Adoptar estas fechas",
  "site/src/trial.Say.choose_owners: Choose owners": "Elija propietarios",
  "site/src/trial.Say.first_day: What if we start on": "Si empezamos el",
  "site/src/trial.Say.last_day: and finish on": "y terminamos el",
  "site/src/trial.Say.refusing: and these owners refuse": "y estos propietarios dicen que no",
  "site/src/trial.Say.reset: End the trial": "Terminar la prueba",
  "site/src/trial.Say.unsaved: This is a trial for {dates}. Nothing has been saved, and the owners can't see it.": "Esta es una prueba para el período {dates}. No se ha guardado nada, y los propietarios no la ven.",
  "site/src/verdict.Say.blocked: Even if every unanswered spot were allowed, there would be a gap of over {limit}.": "Aunque se autorizaran todos los puntos sin respuesta, quedaría una brecha de más de {limit}.",
  "site/src/verdict.Say.over: Choose new dates to carry on. The owners' answers are kept.": "Elija otras fechas para continuar. Las respuestas se conservan.",
  "site/src/verdict.Say.ready: Every gap is within {limit}, including those at both ends.": "Todas las brechas miden {limit} o menos, incluidas las de ambos extremos.",
  "site/src/verdict.Say.trial: Trial": "Prueba",
  "site/src/verdict.Say.waiting: {count, plural, one {# gap is} other {# gaps are}} too wide. The line will be ready if the flagged spots are allowed.": "Hay {count, plural, one {# brecha demasiado ancha} other {# brechas demasiado anchas}}. La línea estará lista si se autorizan los puntos con bandera.",
  "site/src/words.Say.blocked: {count, plural, one {Blocked in # place} other {Blocked in # places}}": "{count, plural, one {Bloqueada en # tramo} other {Bloqueada en # tramos}}",
  "site/src/words.Say.over: The dates have passed": "Las fechas ya pasaron",
  "site/src/words.Say.position: {distance} from {start}": "A {distance} de {start}",
  "site/src/words.Say.ready: Ready": "Línea lista",
  "site/src/words.Say.refusal: {name}, on {date}": "{name}, el {date}",
  "site/src/words.Say.waiting: {count, plural, one {Needs # more approval} other {Needs # more approvals}}": "{count, plural, one {Falta # permiso} other {Faltan # permisos}}",
  "text: (what you haven't saved will be lost)": "(se perderá lo que no haya guardado)",
  "text: A change made by the previous account may or may not have been saved.": "No se sabe si se guardó un cambio de la cuenta anterior.",
  "text: A change wasn't kept, because its item has been closed, replaced or removed.": "Un cambio no se conservó, porque su elemento se cerró, se reemplazó o se quitó.",
  "text: A password has to be 1 to 4,096 bytes.": "Una contraseña debe tener entre 1 y 4.096 bytes.",
  "text: A service that this site needs isn't available. Please try again.": "Un servicio que este sitio necesita no está disponible. Inténtelo de nuevo.",
  "text: Added": "Se agregó",
  "text: An answer can only name each spot once.": "Una respuesta solo puede nombrar cada punto una vez.",
  "text: Cancel": "Cancelar",
  "text: Choose one of the options.": "Elija una de las opciones.",
  "text: Describe the place in up to 200 characters.": "Describa el lugar en 200 caracteres o menos.",
  "text: Dismiss": "Descartar",
  "text: Done": "Listo",
  "text: Editing": "Editando",
  "text: Enter a date.": "Ingrese una fecha.",
  "text: Enter a name of up to 100 characters.": "Ingrese un nombre de hasta 100 caracteres.",
  "text: Enter a serial of 1 to 40 characters.": "Ingrese un número de serie de 1 a 40 caracteres.",
  "text: Enter a whole number.": "Ingrese un número entero.",
  "text: Enter the year in full.": "Ingrese el año completo.",
  "text: Enter whole meters, from 0 to 5,000,000.": "Ingrese metros enteros, de 0 a 5.000.000.",
  "text: Enter whole meters, from 1 to 5,000,000.": "Ingrese metros enteros, de 1 a 5.000.000.",
  "text: Give from 1 to 20 sets of dates.": "Indique entre 1 y 20 períodos.",
  "text: It will keep trying.": "Se seguirá intentando.",
  "text: Keep mine": "Dejar lo mío",
  "text: Keep this to 1,000 characters.": "Use 1.000 caracteres o menos.",
  "text: No matches": "Sin coincidencias",
  "text: Notifications": "Avisos",
  "text: OK": "Aceptar",
  "text: Part of it may have been done, so please check.": "Puede que una parte se haya hecho, así que revíselo.",
  "text: Part of this form may not have loaded. Continue anyway?": "Puede que parte del formulario no se haya cargado. ¿Continuar de todos modos?",
  "text: Paste at least one row.": "Pegue al menos una fila.",
  "text: Please sign in.": "Ingrese a su cuenta.",
  "text: Reload": "Volver a cargar",
  "text: Remove": "Quitar",
  "text: Removed": "Se quitó",
  "text: Row {row} has a quotation mark out of place.": "La fila {row} tiene comillas fuera de lugar.",
  "text: Row {row} has the name “{name}”, but {email} belongs to “{known}”. Correct the row, or leave its name blank.": "La fila {row} tiene el nombre «{name}», pero {email} es de «{known}». Corrija la fila o deje su nombre en blanco.",
  "text: Row {row} has “{email}”, which isn't an email address.": "La fila {row} tiene «{email}», que no es una dirección de correo.",
  "text: Row {row} needs a distance in whole meters, such as 1200.": "La fila {row} necesita una distancia en metros enteros, como 1200.",
  "text: Row {row} needs a place, of up to 200 characters.": "La fila {row} necesita un lugar, de hasta 200 caracteres.",
  "text: Row {row} needs an email address.": "La fila {row} necesita una dirección de correo.",
  "text: Row {row} needs four cells: distance, place, owner and email.": "La fila {row} necesita cuatro celdas: distancia, lugar, propietario y correo.",
  "text: Sign in again first.": "Primero vuelva a ingresar.",
  "text: Signing out. Please keep this page open while your changes are sent.": "Cerrando la sesión. Deje esta página abierta mientras se envían sus cambios.",
  "text: Some changes haven't been saved. Sign out anyway?": "Hay cambios sin guardar. ¿Salir de todos modos?",
  "text: Some of what you typed was missed while the form was busy. Please check the form before you send it.": "Parte de lo que escribió se perdió mientras el formulario estaba ocupado. Revíselo antes de enviarlo.",
  "text: Someone else has refused {distance} m, so another researcher has to put it under your name.": "Otra persona rechazó el punto a {distance} m, así que otro investigador tiene que ponerlo a nombre de usted.",
  "text: Something wasn't saved, because you were being signed in or out. Please try again.": "Algo no se guardó, porque su sesión se estaba abriendo o cerrando. Inténtelo de nuevo.",
  "text: Something went wrong.": "Algo salió mal.",
  "text: Suggestions": "Sugerencias",
  "text: That account has been disabled.": "Esa cuenta fue desactivada.",
  "text: That account needs a code to sign in, and this page can't take one.": "Esa cuenta necesita un código para ingresar, y esta página no puede recibirlo.",
  "text: That can't be done while a sensor is in the ground. First collect {sensors}.": "Eso no se puede hacer mientras haya un sensor instalado. Primero retire {sensors}.",
  "text: That changed just as you pressed it, so nothing was done. Please check it and press again.": "Eso cambió justo cuando lo presionó, así que no se hizo nada. Revíselo y presione de nuevo.",
  "text: That code is wrong or has expired.": "Ese código es incorrecto o venció.",
  "text: That could be two numbers. Write {whole} or {decimal}.": "Eso puede leerse de dos maneras. Escriba {whole} o {decimal}.",
  "text: That didn't get through, and wasn't saved. Please try again.": "No llegó al servidor y no se guardó. Inténtelo de nuevo.",
  "text: That didn't go through, because this has changed since you saw it. Please check it and try again.": "No se hizo, porque esto cambió desde que usted lo vio. Revíselo e inténtelo de nuevo.",
  "text: That email address already has an account. If it's yours, sign in.": "Ese correo ya tiene una cuenta. Si es suya, ingrese con ella.",
  "text: That isn't a valid email address.": "Ese correo no es válido.",
  "text: That isn't a valid name or email address.": "Ese nombre o correo no es válido.",
  "text: That isn't your current password.": "Esa no es su contraseña actual.",
  "text: That isn't your password.": "Esa no es su contraseña.",
  "text: That name or email address already has an account.": "Ese nombre o correo ya tiene una cuenta.",
  "text: That name or email address already has an account. If it's yours, sign in.": "Ese nombre o correo ya tiene una cuenta. Si es suya, ingrese con ella.",
  "text: That owner has already been emailed in the last 24 hours.": "A ese propietario ya se le escribió en las últimas 24 horas.",
  "text: That owner has nothing left to answer.": "A ese propietario no le queda nada por responder.",
  "text: That owner's account is disabled.": "La cuenta de ese propietario está desactivada.",
  "text: That password is too common.": "Esa contraseña es demasiado común.",
  "text: That spot already has a sensor, {serial}.": "Ese punto ya tiene un sensor, {serial}.",
  "text: That spot has been moved to {distance} m, so nothing was saved.": "Ese punto se trasladó a {distance} m, así que no se guardó nada.",
  "text: That spot has been removed.": "Ese punto fue quitado.",
  "text: That spot is no longer listed on your land.": "Ese punto ya no figura en su terreno.",
  "text: That survey has been deleted, or never existed.": "Ese estudio fue eliminado o nunca existió.",
  "text: That was already recorded as collected, so nothing was changed.": "Ese retiro ya estaba registrado, así que no se cambió nada.",
  "text: That was saved, but the server's reply was lost. Please reload the page.": "Se guardó, pero se perdió la respuesta del servidor. Vuelva a cargar la página.",
  "text: That was saved, but this page couldn't be brought up to date. {reason}": "Se guardó, pero no se pudo actualizar la página. {reason}",
  "text: That was saved, but this page is out of date. Please reload it.": "Se guardó, pero esta página está desactualizada. Vuelva a cargarla.",
  "text: That was the same as your earlier try, so it's been saved only once.": "Era igual a su intento anterior, así que se guardó una sola vez.",
  "text: That wasn't saved, because the server can't be reached. Please try again.": "No se guardó, porque no hay conexión con el servidor. Inténtelo de nuevo.",
  "text: That wasn't saved, because this has changed since you opened it. Please check it and try again.": "No se guardó, porque esto cambió desde que usted lo abrió. Revíselo e inténtelo de nuevo.",
  "text: That would leave some spots past the end of the line.": "Algunos puntos quedarían más allá del final de la línea.",
  "text: The change that this page was checking on was saved after all.": "El cambio que la página estaba comprobando sí se guardó.",
  "text: The form was busy, so it didn't take what you typed: “{text}”": "El formulario estaba ocupado y no recibió lo que escribió: «{text}»",
  "text: The form was busy, so your last press didn't count.": "El formulario estaba ocupado, así que su último clic no contó.",
  "text: The last day can't be before the first.": "El último día no puede ser anterior al primero.",
  "text: The number of permissions that this would end has changed. Please try again.": "Cambió el número de permisos que esto anularía. Inténtelo de nuevo.",
  "text: The password can't be the name that you sign in with.": "La contraseña no puede ser el nombre con el que ingresa.",
  "text: The password is too long. It can be at most {count} bytes.": "La contraseña es muy larga. Puede tener hasta {count} bytes.",
  "text: The password is too long. It can have at most {count} characters.": "La contraseña es muy larga. Puede tener hasta {count} caracteres.",
  "text: The password is too short. It needs at least {count} characters.": "La contraseña es muy corta. Necesita al menos {count} caracteres.",
  "text: The server can't be reached. Please try again.": "No hay conexión con el servidor. Inténtelo de nuevo.",
  "text: The server didn't answer. Please try again.": "El servidor no respondió. Inténtelo de nuevo.",
  "text: The server isn't answering, so your change may not have been saved. This page will keep checking.": "El servidor no responde, así que puede que su cambio no se haya guardado. La página seguirá comprobándolo.",
  "text: The server refused that.": "El servidor no lo aceptó.",
  "text: The server refused to sign you out, so you may still be signed in.": "El servidor no cerró su sesión, así que puede seguir abierta.",
  "text: The widest gap has to be shorter than the line.": "La brecha máxima debe ser más corta que la línea.",
  "text: There have been too many attempts. Try again later.": "Hubo demasiados intentos. Inténtelo más tarde.",
  "text: There have been too many tries. Please wait a while, and try again.": "Hubo demasiados intentos. Espere un rato e inténtelo de nuevo.",
  "text: There's nothing at this address.": "No hay nada en esta dirección.",
  "text: They're listed as a spot's owner. Remove their spots, or give those to someone else, first.": "Esta persona figura como propietaria de un punto. Primero quite sus puntos o asígnelos a otra.",
  "text: This browser is too old for this page, so parts of it may not work.": "Este navegador es muy antiguo, así que algunas partes de la página pueden fallar.",
  "text: This changed to “{text}” while you were editing.": "Esto cambió a «{text}» mientras usted editaba.",
  "text: This changed while you were editing.": "Esto cambió mientras usted editaba.",
  "text: This form hasn't finished loading. Please try again.": "El formulario no ha terminado de cargar. Inténtelo de nuevo.",
  "text: This is required.": "Este dato es obligatorio.",
  "text: This isn't valid.": "Esto no es válido.",
  "text: This link has been used or has expired.": "Este enlace ya se usó o venció.",
  "text: This may or may not have been saved. Please check.": "No se sabe si esto se guardó. Revíselo.",
  "text: This page changed as it loaded, so nothing was done. Please try again.": "La página cambió mientras se cargaba, así que no se hizo nada. Inténtelo de nuevo.",
  "text: This page changed before you could answer “{text}”": "La página cambió antes de que pudiera responder «{text}»",
  "text: This page couldn't be brought up to date. It will keep trying.": "No se pudo actualizar la página. Se seguirá intentando.",
  "text: This page did not load fully.": "La página no se cargó por completo.",
  "text: This page has changed, and your text may not have been saved. You had typed: “{text}”": "La página cambió y puede que su texto no se haya guardado. Había escrito: «{text}»",
  "text: This page is out of date. Please reload it.": "Esta página está desactualizada. Vuelva a cargarla.",
  "text: This site can't send email yet.": "Este sitio aún no puede enviar correos.",
  "text: This site has no room to save that. Please try again later.": "Este sitio no tiene espacio para guardar eso. Inténtelo más tarde.",
  "text: Those dates have already passed.": "Esas fechas ya pasaron.",
  "text: Those details don't match an account.": "Esos datos no corresponden a ninguna cuenta.",
  "text: Two spots can't both be at {distance} m.": "No puede haber dos puntos a {distance} m.",
  "text: Use theirs": "Usar el otro cambio",
  "text: Waiting for the server. Please keep this page open.": "Esperando al servidor. Deje esta página abierta.",
  "text: What you had typed here has been put back.": "Se recuperó lo que había escrito aquí.",
  "text: What you're being asked has changed since you saw it. Please read it, and answer again.": "Lo que se le pide cambió desde que usted lo vio. Léalo y responda de nuevo.",
  "text: You aren't allowed to do that.": "Usted no tiene permiso para hacer eso.",
  "text: You don't have enough storage left for that.": "No le queda espacio suficiente para eso.",
  "text: You sign in with your organization's account, so you can't add another way to sign in.": "Usted ingresa con la cuenta de su organización, así que no puede agregar otra forma de ingresar.",
  "text: You're signed in now. Please try again.": "Su sesión ya está abierta. Inténtelo de nuevo.",
  "text: You're signed out on this device. Waiting for the server.": "Su sesión se cerró en este dispositivo. Esperando al servidor.",
  "text: You've already been invited. To choose a password, open the link in your invitation. If that's lost or has expired, ask to be invited again.": "Usted ya tiene una invitación. Para elegir una contraseña, abra el enlace que viene en ella. Si la perdió o venció, pida una nueva.",
  "text: Your account has been created. Please sign in.": "Se creó su cuenta. Ya puede ingresar.",
  "text: Your earlier try may have been saved, so this one wasn't sent. Please check, and try again if you still need to.": "Puede que su intento anterior se haya guardado, así que este no se envió. Revíselo e inténtelo de nuevo si hace falta.",
  "text: Your earlier try was saved, so this one wasn't sent. Please check.": "Su intento anterior se guardó, así que este no se envió. Revíselo.",
  "text: Your last change may not have been saved before you left. Please check.": "Puede que su último cambio no se haya guardado antes de salir. Revíselo.",
  "text: Your last change wasn't saved before you left.": "Su último cambio no se guardó antes de salir.",
  "text: {distance} m is past the end of the line, which is {length} m long.": "{distance} m queda más allá del final de la línea, que mide {length} m.",
  "text: {email} is new here, so give their name too.": "{email} aún no tiene cuenta, así que indique también su nombre.",
  "text: {reason} An earlier try may have been saved, so please check.": "{reason} Puede que un intento anterior se haya guardado, así que revíselo.",
  "text: {serial} is already in the ground, at {distance} m in {survey}. Record it as collected first.": "{serial} ya está instalado, a {distance} m en {survey}. Registre primero su retiro.",
  "text: “{email}” isn't an email address.": "«{email}» no es una dirección de correo."
}
