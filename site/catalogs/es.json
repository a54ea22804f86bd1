{
  "deps/extra/data_table/data_table.Say.table_search: Search": "Buscar",
  "deps/extra/data_table/data_table.Say.table_filter: Filter by {column}": "Filtrar por {column}",
  "deps/extra/data_table/data_table.Say.table_filter_in_use: Filter by {column} ({count, number})": "Filtrar por {column} ({count, number})",
  "deps/extra/data_table/data_table.Say.table_yes: Yes": "Sí",
  "deps/extra/data_table/data_table.Say.table_no: No": "No",
  "deps/extra/data_table/data_table.Say.table_number: {n, number}": "{n, number}",
  "deps/extra/data_table/data_table.Say.table_reset: Reset": "Restablecer",
  "deps/extra/data_table/data_table.Say.table_columns: Columns": "Columnas",
  "deps/extra/data_table/data_table.Say.table_resize: Resize {column}": "Cambiar el ancho de {column}",
  "deps/extra/data_table/data_table.Say.table_sort: Sort by": "Ordenar por",
  "deps/extra/data_table/data_table.Say.table_unsorted: Default order": "Orden habitual",
  "deps/extra/data_table/data_table.Say.table_ascending: {column}, ascending": "{column}, ascendente",
  "deps/extra/data_table/data_table.Say.table_descending: {column}, descending": "{column}, descendente",
  "deps/extra/data_table/data_table.Say.table_sort_rank: {column}, sort {rank, number}": "{column}, orden {rank, number}",
  "deps/extra/data_table/data_table.Say.table_blank: (blank)": "(vacío)",
  "deps/extra/data_table/data_table.Say.table_loading: Loading…": "Cargando…",
  "deps/extra/data_table/data_table.Say.table_no_rows: Nothing here yet": "Todavía no hay nada",
  "deps/extra/data_table/data_table.Say.table_no_matches: No results": "Sin resultados",
  "deps/extra/data_table/data_table.Say.table_no_matches_hint: Try other words, or fewer filters.": "Pruebe con otras palabras o con menos filtros.",
  "deps/extra/data_table/data_table.Say.table_clear_filters: Clear filters": "Quitar filtros",
  "deps/extra/data_table/data_table.Say.table_select_row: Select {row}": "Seleccionar {row}",
  "deps/extra/data_table/data_table.Say.table_select_page: Select all rows shown": "Seleccionar las filas visibles",
  "deps/extra/data_table/data_table.Say.table_select_all: Select all {total, number}": "Seleccionar las {total, number}",
  "deps/extra/data_table/data_table.Say.table_selected: {count, number} of {total, number} selected": "{count, number} de {total, number} seleccionadas",
  "deps/extra/data_table/data_table.Say.table_clear_selection: Clear selection": "Quitar la selección",
  "deps/extra/data_table/data_table.Say.table_showing: {first, number}–{last, number} of {total, number}": "{first, number}–{last, number} de {total, number}",
  "deps/extra/data_table/data_table.Say.table_page_size: Rows per page": "Filas por página",
  "deps/extra/data_table/pagination.Say.pagination_pages: Pages": "Páginas",
  "deps/extra/data_table/pagination.Say.pagination_page: Page {page, number}": "Página {page, number}",
  "deps/extra/data_table/pagination.Say.pagination_number: {page, number}": "{page, number}",
  "deps/extra/data_table/pagination.Say.pagination_previous: Previous page": "Página anterior",
  "deps/extra/data_table/pagination.Say.pagination_next: Next page": "Página siguiente",
  "site/src/words.Say.nights: {count, plural, one {# night} other {# nights}}": "{count, plural, one {# noche} other {# noches}}",
  "site/src/words.Say.ask_remove: Remove {name} from the list?": "¿Quitar a {name} de la lista?",
  "site/src/words.Say.hours: {count, plural, one {# hour} other {# hours}}": "{count, plural, one {# hora} other {# horas}}",
  "site/src/words.Say.cannot_cook: Not on the menu: {diets}.": "No está en el menú: {diets}.",
  "site/src/words.Say.answer_by: The answer is due by {deadline}, Guatemala time.": "Hay que responder antes del {deadline}, hora de Guatemala.",
  "site/src/words.Say.next_is: Next in turn: {name}": "Le toca a: {name}",
  "site/src/words.Say.has_waited: This family has waited {count, plural, one {# empty night} other {# empty nights}}, and no suitable family has waited more.": "Esta familia ha esperado {count, plural, one {# noche vacía} other {# noches vacías}}, y ninguna familia compatible ha esperado más.",
  "site/src/words.Say.has_waited_less_than_booked: This family has waited {count, plural, one {# empty night} other {# empty nights}}. Each suitable family that has waited more has its turn booked.": "Esta familia ha esperado {count, plural, one {# noche vacía} other {# noches vacías}}. Cada familia compatible que ha esperado más tiene su turno reservado.",
  "site/src/words.Say.has_waited_but_booked: This family has waited {count, plural, one {# empty night} other {# empty nights}}. Its turn is booked, but no suitable family stands ahead of it.": "Esta familia ha esperado {count, plural, one {# noche vacía} other {# noches vacías}}. Su turno está reservado, pero ninguna familia compatible va antes en la fila.",
  "site/src/words.Say.ask_withdraw: Withdraw the offer to {name}?": "¿Retirar la oferta a {name}?",
  "site/src/words.Say.put_back: Put {name} back in line": "Volver a poner en la fila a {name}",
  "site/src/words.Say.waiting_nights: {count, plural, one {# waiting night} other {# waiting nights}}": "{count, plural, one {# noche de espera} other {# noches de espera}}",
  "site/src/words.Say.place_in_line: You're number {place} of {total}.": "Están en el lugar {place} de {total}.",
  "site/src/words.Say.booked_turn_rule: You have an offer or a guest coming, so your turn is booked. You count as having waited 0 nights for any other student, unless they arrive more than {days} days before your next guest. You can still be chosen, and you keep your waiting nights and the place shown here.": "Tienen una oferta o un huésped por llegar, así que su turno está reservado. Se les cuentan 0 noches de espera para cualquier otro estudiante, salvo que llegue más de {days} días antes que su próximo huésped. Aún les puede tocar, y conservan sus noches de espera y el lugar que se ve aquí.",
  "site/src/words.Say.since_guest: These are the nights when your room was available but empty, since a guest last slept there on {date}.": "Son las noches en que su cuarto estuvo disponible pero vacío, desde la última noche con huésped, el {date}.",
  "site/src/words.Say.will_you_host: Will you host {name}?": "¿Pueden hospedar a {name}?",
  "site/src/words.Say.is_booked: {name} is booked with you.": "{name} se hospedará con ustedes.",
  "site/src/words.Say.tick_diets: To accept this student, first tick these diets under “Our home”: {diets}.": "Para aceptar a este estudiante, primero marquen estas comidas en “Nuestra casa”: {diets}.",
  "site/src/words.Say.ask_decline: Decline to host {name}?": "¿Rechazar la oferta de hospedar a {name}?",
  "site/src/words.Say.was_chosen: You were chosen. You had {count, plural, one {# waiting night} other {# waiting nights}}, and no suitable family had more.": "Les tocó a ustedes. Tenían {count, plural, one {# noche} other {# noches}} de espera, y ninguna familia compatible tenía más.",
  "site/src/words.Say.was_chosen_over_booked: You were chosen. You had {count, plural, one {# waiting night} other {# waiting nights}}, and each suitable family with more had its turn booked.": "Les tocó a ustedes. Tenían {count, plural, one {# noche} other {# noches}} de espera, y cada familia compatible con más noches tenía su turno reservado.",
  "site/src/words.Say.turn_was_booked: Your turn was booked by another offer, so you counted as having waited 0 nights. {count, plural, =0 {You had no waiting nights yet.} one {You kept your waiting night.} other {You kept your # waiting nights.}}": "Su turno estaba reservado por otra oferta, así que se les contaron 0 noches de espera. {count, plural, =0 {Aún no tenían noches de espera.} one {Conservaron su noche de espera.} other {Conservaron sus # noches de espera.}}",
  "site/src/words.Say.went_to: It went to a family with {count, plural, one {# waiting night} other {# waiting nights}}.": "Le tocó a una familia con {count, plural, one {# noche} other {# noches}} de espera.",
  "site/src/words.Say.was_skipped: {reasons} {count, plural, =0 {You kept your place in line.} one {You kept your waiting night.} other {You kept your # waiting nights.}}": "{reasons} {count, plural, =0 {Conservaron su lugar en la fila.} one {Conservaron su noche de espera.} other {Conservaron sus # noches de espera.}}",
  "site/src/words.Say.waited_less: It went to a family with {theirs, plural, one {# waiting night} other {# waiting nights}}. You had {yours}.": "Le tocó a una familia con {theirs, plural, one {# noche} other {# noches}} de espera. Ustedes tenían {yours}.",
  "site/src/words.Say.tied_with_more_promised: Another family also had {count, plural, one {# waiting night} other {# waiting nights}}, and it had fewer nights offered or booked.": "Otra familia también tenía {count, plural, one {# noche} other {# noches}} de espera, y tenía menos noches ofrecidas o reservadas.",
  "site/src/words.Say.tied_with_more_hosted: Another family also had {count, plural, one {# waiting night} other {# waiting nights}}, and it had hosted fewer nights in the past year.": "Otra familia también tenía {count, plural, one {# noche} other {# noches}} de espera, y había hospedado menos noches en el último año.",
  "site/src/words.Say.tied_but_joined_later: Another family also had {count, plural, one {# waiting night} other {# waiting nights}}, and it joined the school first.": "Otra familia también tenía {count, plural, one {# noche} other {# noches}} de espera, y se unió antes a la escuela.",
  "site/src/words.Say.also_unsuitable: You wouldn't have been suitable either. {reasons}": "Tampoco habrían sido compatibles. {reasons}",
  "site/src/words.Say.offered_at: Offered on {time}. You were number {place} of {total}.": "Oferta del {time} · Lugar {place} de {total}",
  "site/src/words.Say.offered_on: Offered on {time}.": "Oferta del {time}",
  "site/src/words.Say.make_role: Change to {role}": "Cambiar a {role}",
  "site/src/words.Say.ask_retire: Take {name} out of the line?": "¿Sacar de la fila a {name}?",
  "site/src/words.Say.free_nights: {count} of the next {total} nights {count, plural, one {is} other {are}} free": "{count} de las próximas {total} noches {count, plural, one {está libre} other {están libres}}",
  "site/src/words.Say.has_other_home: Another listing of this student is offered, requested or booked with {family}: {dates}.": "Otra ficha de este estudiante tiene una oferta, una solicitud o una reserva con {family}: {dates}.",
  "site/src/words.Say.has_open_offer: A student can only have one open offer at a time. Another listing of this student has one with {family}: {dates}.": "Un estudiante solo puede tener una oferta abierta a la vez. Otra ficha de este estudiante tiene una con {family}: {dates}.",
  "site/src/words.Say.was_asked_longer: The office asked if your guest could stay {count, plural, one {# extra night} other {# extra nights}}.": "La oficina preguntó si su huésped podía quedarse {count, plural, one {# noche más} other {# noches más}}.",
  "site/src/words.Say.requested_on: Requested on {time}.": "Solicitud del {time}",
  "site/src/words.Say.would_leave: Leaving on {asked} instead of {due} · {count, plural, one {# extra night} other {# extra nights}}": "Saldría el {asked} en lugar del {due} · {count, plural, one {# noche más} other {# noches más}}",
  "site/src/words.Say.ask_withdraw_request: Withdraw the request to {name}?": "¿Retirar la solicitud a {name}?",
  "site/src/words.Say.can_stay_longer: Can {name} stay longer?": "¿Puede {name} quedarse más tiempo?",
  "site/src/words.Say.is_staying_longer: {name} is staying longer with you.": "{name} se quedará más tiempo con ustedes.",
  "site/src/words.Say.ask_decline_longer: Decline the extra nights for {name}?": "¿Rechazar las noches extra de {name}?",
  "document: Host Family Turns": "Turnos de Hospedaje",
  "text: This isn't valid.": "Esto no es válido.",
  "text: Enter a whole number.": "Escriba un número entero.",
  "text: Enter a date.": "Escriba una fecha.",
  "text: Choose one of the options.": "Elija una de las opciones.",
  "text: Part of this form may not have loaded. Continue anyway?": "Puede que parte de este formulario no se haya cargado. ¿Continuar de todos modos?",
  "text: This form hasn't finished loading. Please try again.": "Este formulario no ha terminado de cargar. Intente de nuevo.",
  "text: Keep mine": "Dejar lo mío",
  "text: Use theirs": "Usar lo de la otra persona",
  "text: This changed while you were editing.": "Esto cambió mientras usted editaba.",
  "text: This page changed before you could answer “{text}”": "La página cambió antes de que pudiera responder “{text}”",
  "text: Signing out. Please keep this page open while your changes are sent.": "Cerrando la sesión. Deje esta página abierta mientras se envían sus cambios.",
  "text: You're signed out on this device. Waiting for the server.": "Cerró la sesión en este dispositivo. Esperando al servidor.",
  "text: There's nothing at this address.": "No hay nada en esta dirección.",
  "text: That wasn't saved, because the server can't be reached. Please try again.": "No se guardó porque no hay conexión con el servidor. Intente de nuevo.",
  "text: Something wasn't saved, because you were being signed in or out. Please try again.": "Algo no se guardó porque se estaba abriendo o cerrando su sesión. Intente de nuevo.",
  "text: {reason} An earlier try may have been saved, so please check.": "{reason} Puede que un intento anterior sí se haya guardado. Por favor revise.",
  "text: Part of it may have been done, so please check.": "Puede que se haya hecho una parte. Por favor revise.",
  "text: That wasn't saved, because this has changed since you opened it. Please check it and try again.": "No se guardó porque esto cambió desde que lo abrió. Revíselo e intente de nuevo.",
  "text: A change wasn't kept, because its item has been closed, replaced or removed.": "Un cambio no se guardó porque su elemento se cerró, se reemplazó o se quitó.",
  "text: Waiting for the server. Please keep this page open.": "Esperando al servidor. Deje esta página abierta.",
  "text: This page couldn't be brought up to date. It will keep trying.": "No se pudo actualizar esta página. Se seguirá intentando.",
  "text: It will keep trying.": "Se seguirá intentando.",
  "text: That was saved, but this page couldn't be brought up to date. {reason}": "Se guardó, pero no se pudo actualizar esta página. {reason}",
  "text: A change made by the previous account may or may not have been saved.": "No se sabe si se guardó un cambio de la cuenta anterior.",
  "text: Your last change may not have been saved before you left. Please check.": "Puede que su último cambio no se haya guardado antes de salir. Por favor revise.",
  "text: Your last change wasn't saved before you left.": "Su último cambio no se guardó antes de salir.",
  "text: There have been too many tries. Please wait a while, and try again.": "Hubo demasiados intentos. Espere un rato e intente de nuevo.",
  "text: Your earlier try was saved, so this one wasn't sent. Please check.": "Su intento anterior se guardó, así que este no se envió. Por favor revise.",
  "text: Your earlier try may have been saved, so this one wasn't sent. Please check, and try again if you still need to.": "Puede que su intento anterior se haya guardado, así que este no se envió. Revise, e intente de nuevo si hace falta.",
  "text: That didn't get through, and wasn't saved. Please try again.": "No llegó al servidor y no se guardó. Intente de nuevo.",
  "text: This page is out of date. Please reload it.": "Esta página está desactualizada. Vuelva a cargarla.",
  "text: That was saved, but this page is out of date. Please reload it.": "Se guardó, pero esta página está desactualizada. Vuelva a cargarla.",
  "text: That was saved, but the server's reply was lost. Please reload the page.": "Se guardó, pero se perdió la respuesta del servidor. Vuelva a cargar la página.",
  "text: The server isn't answering, so your change may not have been saved. This page will keep checking.": "El servidor no responde, y puede que su cambio no se haya guardado. Esta página seguirá revisando.",
  "text: The change that this page was checking on was saved after all.": "El cambio que esta página estaba revisando sí se guardó.",
  "text: That was the same as your earlier try, so it's been saved only once.": "Era igual a su intento anterior, así que se guardó una sola vez.",
  "text: The server refused to sign you out, so you may still be signed in.": "El servidor no cerró su sesión, y puede que siga abierta.",
  "text: The server didn't answer. Please try again.": "El servidor no respondió. Intente de nuevo.",
  "text: You're signed in now. Please try again.": "Ya inició sesión. Intente de nuevo.",
  "text: Done": "Listo",
  "text: Some changes haven't been saved. Sign out anyway?": "Hay cambios sin guardar. ¿Cerrar la sesión de todos modos?",
  "text: This page has changed, and your text may not have been saved. You had typed: “{text}”": "La página cambió, y puede que su texto no se haya guardado. Había escrito: “{text}”",
  "text: Enter the year in full.": "Escriba el año completo.",
  "text: Dismiss": "Cerrar",
  "text: This page changed as it loaded, so nothing was done. Please try again.": "La página cambió al cargar, así que no se hizo nada. Intente de nuevo.",
  "text: Some of what you typed was missed while the form was busy. Please check the form before you send it.": "Parte de lo que escribió se perdió mientras el formulario estaba ocupado. Revíselo antes de enviarlo.",
  "text: The form was busy, so it didn't take what you typed: “{text}”": "El formulario estaba ocupado y no recibió lo que escribió: “{text}”",
  "text: The form was busy, so your last press didn't count.": "El formulario estaba ocupado, así que su último toque no contó.",
  "text: That could be two numbers. Write {whole} or {decimal}.": "Eso puede ser dos números distintos. Escriba {whole} o {decimal}.",
  "text: This is required.": "Este dato es obligatorio.",
  "text: This changed to “{text}” while you were editing.": "Esto cambió a “{text}” mientras usted editaba.",
  "text: That changed just as you pressed it, so nothing was done. Please check it and press again.": "Eso cambió justo cuando lo presionó, así que no se hizo nada. Revíselo y presione de nuevo.",
  "text: Please sign in.": "Por favor inicie sesión.",
  "text: The server refused that.": "El servidor lo rechazó.",
  "text: Something went wrong.": "Algo salió mal.",
  "text: The server can't be reached. Please try again.": "No hay conexión con el servidor. Intente de nuevo.",
  "text: This may or may not have been saved. Please check.": "No se sabe si esto se guardó. Por favor revise.",
  "text: This page did not load fully.": "Esta página no se cargó por completo.",
  "text: Reload": "Volver a cargar",
  "text: (what you haven't saved will be lost)": "(se perderá lo que no haya guardado)",
  "text: What you had typed here has been put back.": "Se recuperó lo que había escrito aquí.",
  "text: Give the family from 1 to 72 hours.": "Dé a la familia entre 1 y 72 horas.",
  "text: Enter a name of up to 100 characters.": "Escriba un nombre de hasta 100 caracteres.",
  "text: Keep the address to 200 characters.": "La dirección puede tener hasta 200 caracteres.",
  "text: Keep the notes to 500 characters.": "Las notas pueden tener hasta 500 caracteres.",
  "text: Keep the phone number to 30 characters.": "El teléfono puede tener hasta 30 caracteres.",
  "text: Your account": "Su cuenta",
  "text: Sign out": "Cerrar sesión",
  "text: Current password": "Contraseña actual",
  "text: New password": "Contraseña nueva",
  "text: Change password": "Cambiar contraseña",
  "text: Your password has been changed.": "Se cambió su contraseña.",
  "text: Each student goes to the suitable family that has waited the most empty nights. A booked guest uses up a turn.": "Cada estudiante va con la familia compatible que ha esperado más noches con el cuarto vacío. Un huésped con reserva gasta un turno.",
  "text: Back to the start": "Volver al inicio",
  "text: Our dates": "Calendario",
  "text: Tap a night to change it. Each available night that passes empty moves you up the line.": "Toquen una noche para cambiarla. Cada noche disponible que pasa vacía cuenta para su turno.",
  "text: Saved.": "Guardado.",
  "text: Change many nights at once": "Cambiar varias noches a la vez",
  "text: First night": "Primera noche",
  "text: Last night": "Última noche",
  "text: The room is": "El cuarto está",
  "text: Available": "Disponible",
  "text: Not available": "No disponible",
  "text: Save these nights": "Guardar estas noches",
  "text: Earlier months": "Meses anteriores",
  "text: Later months": "Meses siguientes",
  "text: Today": "Hoy",
  "text: Offered": "Con oferta",
  "text: Guest": "Con huésped",
  "text: Waiting night": "Noche de espera",
  "text: Empty, before the last guest": "Vacía, antes del último huésped",
  "text: Vegetarian": "Vegetariana",
  "text: Vegan": "Vegana",
  "text: Gluten-free": "Sin gluten",
  "text: Dairy-free": "Sin lácteos",
  "text: Nut-free": "Sin frutos secos",
  "text: Halal": "Halal",
  "text: Kosher": "Kosher",
  "text: Ordinary meals": "Comida normal",
  "text: Families": "Familias",
  "text: Invite a family": "Invitar a una familia",
  "text: What this family has been told": "Lo que se le ha explicado a esta familia",
  "text: List of families": "Lista de familias",
  "text: Invite your first family to begin.": "Para empezar, invite a la primera familia.",
  "text: Family": "Familia",
  "text: Place": "Lugar",
  "text: Waiting": "Espera",
  "text: Next four weeks": "Próximas 4 semanas",
  "text: Food": "Comida",
  "text: Hosted, past year": "Hospedó, último año",
  "text: History": "Historial",
  "text: Every offer that the office has made, and why it did or didn't come to you.": "Cada oferta que ha hecho la oficina, y por qué les tocó o no a ustedes.",
  "text: Skipped": "Pasó a otra familia",
  "text: Not your turn yet": "Aún no era su turno",
  "text: You have two or more offers or guests coming, so your turn is booked. You count as having waited 0 nights for any other student, whenever they arrive. You can still be chosen, and you keep your waiting nights and the place shown here.": "Tienen dos o más ofertas o huéspedes por llegar, así que su turno está reservado. Se les cuentan 0 noches de espera para cualquier otro estudiante, llegue cuando llegue. Aún les puede tocar, y conservan sus noches de espera y el lugar que se ve aquí.",
  "text: Turn booked": "Turno reservado",
  "text: Out of the line": "Fuera de la fila",
  "text: The office had taken you out of the line when it made this offer.": "La oficina los había sacado de la fila cuando hizo esta oferta.",
  "text: You were still chosen, since no suitable family stood ahead of you.": "Aun así les tocó a ustedes, porque ninguna familia compatible iba antes en la fila.",
  "text: Another family also counted as having waited 0 nights, and it had fewer nights offered or booked.": "A otra familia también se le contaron 0 noches de espera, y tenía menos noches ofrecidas o reservadas.",
  "text: Another family also counted as having waited 0 nights, and it had hosted fewer nights in the past year.": "A otra familia también se le contaron 0 noches de espera, y había hospedado menos noches en el último año.",
  "text: Another family also counted as having waited 0 nights, and it joined the school first.": "A otra familia también se le contaron 0 noches de espera, y se unió antes a la escuela.",
  "text: There are no offers to show.": "No hay ofertas que mostrar.",
  "text: Older offers": "Ofertas más antiguas",
  "text: Our home": "Nuestra casa",
  "text: You're only offered students whose diets you can cook for.": "Solo se les ofrecen estudiantes cuya comida ustedes pueden preparar.",
  "text: Besides ordinary meals, we can cook": "Además de la comida normal, preparamos comida",
  "text: Phone": "Teléfono",
  "text: Address": "Dirección",
  "text: Only the school's office sees your phone and address here. It sends them to the students that you accept.": "Aquí solo la oficina de la escuela ve su teléfono y su dirección. Se los envía a los estudiantes que ustedes acepten.",
  "text: Save": "Guardar",
  "text: Our turn": "Nuestro turno",
  "text: Students": "Estudiantes",
  "text: People": "Personas",
  "text: Host Family Turns": "Turnos de Hospedaje",
  "text: Sign in again": "Inicie sesión de nuevo",
  "text: The room isn't available on all of those nights.": "El cuarto no está disponible todas esas noches.",
  "text: Another student has the room on some of those nights.": "Otro estudiante tiene el cuarto algunas de esas noches.",
  "text: This offer was already declined.": "Esta oferta ya se había rechazado.",
  "text: This offer already expired unanswered.": "Esta oferta ya había vencido sin respuesta.",
  "text: This student is moving out of this home.": "Este estudiante se muda de esta casa.",
  "text: A tie goes to the family with fewer nights already offered or booked, then to the one that hosted fewer in the past year, and then to the one that joined first.": "En un empate va primero la familia con menos noches ofrecidas o reservadas, luego la que hospedó menos noches en el último año, y luego la que se unió antes.",
  "text: The first suitable family.": "La primera familia compatible.",
  "text: Suitable.": "Compatible.",
  "text: Turn booked, so its wait counts as 0 nights for this student.": "Turno reservado: su espera cuenta como 0 noches para este estudiante.",
  "text: You": "Ustedes",
  "text: Another family": "Otra familia",
  "text: Waiting for an answer": "Esperando respuesta",
  "text: Accepted": "Aceptada",
  "text: Declined": "Rechazada",
  "text: Expired": "Vencida",
  "text: Withdrawn by the office": "Retirada por la oficina",
  "text: Canceled by the office": "Cancelada por la oficina",
  "text: Its open offers will be withdrawn, and its free nights closed. Guests that it has accepted stay booked.": "Se retirarán sus ofertas abiertas y se cerrarán sus noches libres. Los huéspedes que ya aceptó conservan su reserva.",
  "text: Yes, go on": "Sí, continuar",
  "text: Enable": "Activar",
  "text: Disable": "Desactivar",
  "text: Delete": "Eliminar",
  "text: Each person that you invite is mailed a link to choose a password.": "Cada persona que invite recibe por correo un enlace para elegir su contraseña.",
  "text: The invitation is on its way.": "La invitación va en camino.",
  "text: Their name": "Nombre",
  "text: Their email": "Correo",
  "text: Their role": "Función",
  "text: An admin can demote or disable any other admin, including you.": "Quien administra puede quitarle la función o desactivar a cualquier otro administrador, incluso a usted.",
  "text: Invite": "Invitar",
  "text: Invited": "Invitación enviada",
  "text: Disabled": "Cuenta desactivada",
  "text: Coordinator": "Coordinación",
  "text: Admin": "Administración",
  "text: No family is suitable. Ask one to open its room or to cook this food, or change the dates.": "Ninguna familia es compatible. Pida a alguna que abra su cuarto o que prepare esta comida, o cambie las fechas.",
  "text: This student's arrival has passed. Change their dates first.": "La fecha de llegada de este estudiante ya pasó. Cambie primero sus fechas.",
  "text: Yes, withdraw": "Sí, retirar",
  "text: Withdraw the offer": "Retirar la oferta",
  "text: Earlier offers": "Ofertas anteriores",
  "text: Time to answer": "Plazo para responder",
  "text: Make the offer": "Hacer la oferta",
  "text: Forgot your password?": "¿Olvidó su contraseña?",
  "text: Email": "Correo",
  "text: Send a link": "Enviar un enlace",
  "text: If that address has an account, a link is on its way. We send at most one every ten minutes. If your invitation has expired, ask to be invited again.": "Si ese correo tiene una cuenta, el enlace va en camino. Enviamos como máximo uno cada diez minutos. Si su invitación venció, pida una nueva.",
  "text: Back": "Volver",
  "text: Choose a password": "Elija una contraseña",
  "text: Your password has been set.": "Se guardó su contraseña.",
  "text: Sign in with it": "Iniciar sesión con ella",
  "text: Password": "Contraseña",
  "text: Set password": "Guardar contraseña",
  "text: Get a new link": "Pedir otro enlace",
  "text: Your session has ended.": "Su sesión terminó.",
  "text: Continue as a visitor": "Continuar como visitante",
  "text: Welcome": "Bienvenidos",
  "text: Sign in": "Iniciar sesión",
  "text: To become a host family, ask the school's office for an invitation.": "Para ser familia anfitriona, pida una invitación en la oficina de la escuela.",
  "text: End the stay early": "Acortar la estadía",
  "text: Leaves on": "Sale el",
  "text: List them again, to find another family for the remaining nights": "Volver a ponerle en la lista, para buscar otra familia para las noches que faltan",
  "text: Cancel": "Cancelar",
  "text: Leaving early": "Se va antes",
  "text: Cancel the whole stay?": "¿Cancelar toda la estadía?",
  "text: The family's wait will be counted as if this student had never come.": "La espera de la familia se contará como si este estudiante nunca hubiera llegado.",
  "text: Yes, cancel it": "Sí, cancelarla",
  "text: Keep it": "Conservarla",
  "text: Cancel the stay": "Cancelar la estadía",
  "text: New student": "Nuevo estudiante",
  "text: Name": "Nombre",
  "text: Arrives on": "Llega el",
  "text: Needs food that is": "Necesita comida",
  "text: Notes for the family": "Notas para la familia",
  "text: Edit student": "Editar estudiante",
  "text: A change to the name or notes reaches all of this student's listings. The dates and diets belong to this listing alone.": "Un cambio en el nombre o las notas llega a todas las fichas de este estudiante. Las fechas y las dietas son solo de esta ficha.",
  "text: The line when the offer was made": "La fila cuando se hizo la oferta",
  "text: The line today": "La fila de hoy",
  "text: Yes, remove": "Sí, quitar",
  "text: Remove": "Quitar",
  "text: Edit": "Editar",
  "text: Open a student to see whose turn it is, and to make the offer.": "Abra la ficha de un estudiante para ver a quién le toca y hacer la oferta.",
  "text: Add a student": "Agregar estudiante",
  "text: Past": "Anteriores",
  "text: Here or coming": "Aquí o por llegar",
  "text: Period": "Período",
  "text: No family yet": "Aún sin familia",
  "text: Booked": "Con reserva",
  "text: Staying": "En casa",
  "text: Has left": "Ya se fue",
  "text: Student": "Estudiante",
  "text: Status": "Estado",
  "text: Arrives": "Llegada",
  "text: Nights": "Noches",
  "text: List of students": "Lista de estudiantes",
  "text: There are no students here yet.": "Todavía no hay estudiantes aquí.",
  "text: These are the nights when your room was available but empty.": "Son las noches en que su cuarto estuvo disponible pero vacío.",
  "text: You keep them all until a student sleeps in your room.": "Las conservan todas hasta que un estudiante duerma en su cuarto.",
  "text: Accept": "Aceptar",
  "text: Decline": "Rechazar",
  "text: You'll keep all of your waiting nights.": "Conservarán todas sus noches de espera.",
  "text: Yes, decline": "Sí, rechazar",
  "text: Your room has no free nights coming up, so no new student can be offered to you.": "Su cuarto no tiene noches libres próximamente, así que no se les puede ofrecer otro estudiante.",
  "text: Add dates": "Agregar fechas",
  "text: Our guests": "Nuestros huéspedes",
  "text: Students that you accept will be listed here.": "Aquí aparecerán los estudiantes que acepten.",
  "text: OK": "Aceptar",
  "text: Notifications": "Avisos",
  "text: This browser is too old for this page, so parts of it may not work.": "Este navegador es muy antiguo, y puede que partes de la página no funcionen.",
  "text: A family is counting on this student. Withdraw the offer or cancel the stay first.": "Una familia cuenta con este estudiante. Primero retire la oferta o cancele la estadía.",
  "text: A password has to be 1 to 4,096 bytes.": "La contraseña debe tener entre 1 y 4,096 bytes.",
  "text: A service that this site needs isn't available. Please try again.": "Un servicio que este sitio necesita no está disponible. Intente de nuevo.",
  "text: Choose a date within a year from today.": "Elija una fecha de aquí a un año como máximo.",
  "text: Choose a day after they arrive, and before they were due to leave.": "Elija un día después de su llegada y antes de la salida prevista.",
  "text: No family is suitable any more.": "Ya no hay ninguna familia compatible.",
  "text: Sign in again first.": "Primero inicie sesión de nuevo.",
  "text: That account has been disabled.": "Esa cuenta está desactivada.",
  "text: That account needs a code to sign in, and this page can't take one.": "Esa cuenta necesita un código para entrar, y esta página no puede recibirlo.",
  "text: That date has already passed.": "Esa fecha ya pasó.",
  "text: That didn't go through, because this has changed since you saw it. Please check it and try again.": "No se hizo porque esto cambió desde que lo vio. Revíselo e intente de nuevo.",
  "text: That email address already has an account. If it's yours, sign in.": "Ese correo ya tiene una cuenta. Si es suyo, inicie sesión.",
  "text: That isn't a valid email address.": "Ese correo no es válido.",
  "text: That isn't a valid name or email address.": "Ese nombre o correo no es válido.",
  "text: That isn't your current password.": "Esa no es su contraseña actual.",
  "text: That isn't your password.": "Esa no es su contraseña.",
  "text: That name or email address already has an account.": "Ese nombre o correo ya tiene una cuenta.",
  "text: That name or email address already has an account. If it's yours, sign in.": "Ese nombre o correo ya tiene una cuenta. Si es suyo, inicie sesión.",
  "text: That password is too common.": "Esa contraseña es demasiado común.",
  "text: That student has been removed.": "Ese estudiante ya se quitó de la lista.",
  "text: That's only for host families.": "Eso es solo para las familias anfitrionas.",
  "text: The last night can't be before the first.": "La última noche no puede ser antes de la primera.",
  "text: The office has taken this offer back.": "La oficina retiró esta oferta.",
  "text: The password is too long. It can be at most {count} bytes.": "La contraseña es muy larga. Puede tener hasta {count} bytes.",
  "text: The password is too long. It can have at most {count} characters.": "La contraseña es muy larga. Puede tener hasta {count} caracteres.",
  "text: The password is too short. It needs at least {count} characters.": "La contraseña es muy corta. Necesita al menos {count} caracteres.",
  "text: There have been too many attempts. Try again later.": "Hubo demasiados intentos. Intente más tarde.",
  "text: They have no nights left for another family.": "Ya no le quedan noches para otra familia.",
  "text: They have to leave after the day that they arrive.": "La salida tiene que ser después del día de llegada.",
  "text: This link has been used or has expired.": "Este enlace ya se usó o ya venció.",
  "text: This offer has already been accepted.": "Esta oferta ya fue aceptada.",
  "text: This offer has already been declined.": "Esta oferta ya fue rechazada.",
  "text: This offer has expired.": "Esta oferta ya venció.",
  "text: This site can't send email yet.": "Este sitio todavía no puede enviar correos.",
  "text: This site has no room to save that. Please try again later.": "Este sitio no tiene espacio para guardar eso. Intente más tarde.",
  "text: This stay is over, so it can't be changed.": "Esta estadía ya terminó, así que no se puede cambiar.",
  "text: This stay isn't booked.": "Esta estadía no está reservada.",
  "text: This student already has an open offer or a family.": "Este estudiante ya tiene una oferta abierta o una familia.",
  "text: Those details don't match an account.": "Esos datos no corresponden a ninguna cuenta.",
  "text: You aren't allowed to do that.": "No tiene permiso para hacer eso.",
  "text: You don't have enough storage left for that.": "No le queda suficiente espacio para eso.",
  "text: You have an offer or a guest on those dates. Decline the offer, or call the office.": "Tienen una oferta o un huésped en esas fechas. Rechacen la oferta o llamen a la oficina.",
  "text: You sign in with your organization's account, so you can't add another way to sign in.": "Usted entra con la cuenta de su organización, así que no puede agregar otra forma de entrar.",
  "text: The student or the line has changed. Check whose turn it is, and press again.": "El estudiante o la fila cambió. Revise a quién le toca y presione de nuevo.",
  "text: This student's other listings": "Otras fichas de este estudiante",
  "text: This request has already been accepted.": "Esta solicitud ya fue aceptada.",
  "text: This request has already been declined.": "Esta solicitud ya fue rechazada.",
  "text: This request has expired.": "Esta solicitud ya venció.",
  "text: The office has taken this request back.": "La oficina retiró esta solicitud.",
  "text: This family is out of the line.": "Esta familia está fuera de la fila.",
  "text: The room is taken on some of those nights.": "El cuarto está ocupado algunas de esas noches.",
  "text: This stay already has an open request.": "Esta estadía ya tiene una solicitud abierta.",
  "text: Choose a day after they're due to leave.": "Elija un día después de la salida prevista.",
  "text: Staying longer": "Se queda más tiempo",
  "text: Make the stay longer": "Alargar la estadía",
  "text: New day of leaving": "Nuevo día de salida",
  "text: Ask the family": "Preguntar a la familia",
  "text: Request to stay longer": "Solicitud para quedarse más",
  "text: Withdraw the request": "Retirar la solicitud",
  "text: Past requests to stay longer": "Solicitudes anteriores para quedarse más tiempo",
  "text: The stay will end as planned, and this costs you nothing.": "La estadía terminará como estaba previsto, y ustedes no pierden nada.",
  "text: List them again, to find another family for the extra nights": "Volver a ponerle en la lista, para buscar otra familia para las noches extra",
  "text: List them again": "Volver a poner en la lista",
  "text: This family hasn't entered its phone or address.": "Esta familia no ha puesto su teléfono ni su dirección.",
  "text: Change your diets under “Our home”": "Cambien sus comidas en “Nuestra casa”",
  "text: Give more time": "Dar más tiempo",
  "text: More time to answer": "Más tiempo para responder",
  "text: The time is counted from now.": "El tiempo se cuenta desde ahora.",
  "text: That would be no later than the present deadline.": "Ese plazo no vencería después del actual.",
  "text: The deadline can't be later than the midnight that ends the first night.": "El plazo no puede pasar de la medianoche en que termina la primera noche.",
  "text: The deadline can't be later than the midnight that ends the first extra night.": "El plazo no puede pasar de la medianoche en que termina la primera noche extra."
}
