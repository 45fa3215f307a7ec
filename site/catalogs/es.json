{
  "deps/extra/data_table/data_table.Say.table_search: Search": "Buscar",
  "deps/extra/data_table/data_table.Say.table_filter: Filter by {column}": "Filtrar por {column}",
  "deps/extra/data_table/data_table.Say.table_filter_in_use: Filter by {column} ({count, number})": "Filtrar por {column} ({count, number})",
  "deps/extra/data_table/data_table.Say.table_yes: Yes": "Sí",
  "deps/extra/data_table/data_table.Say.table_no: No": "No",
  "deps/extra/data_table/data_table.Say.table_number: {n, number}": "{n, number}",
  "deps/extra/data_table/data_table.Say.table_reset: Reset": "Restablecer",
  "deps/extra/data_table/data_table.Say.table_columns: Columns": "Columnas",
  "deps/extra/data_table/data_table.Say.table_resize: Resize {column}": "Ajustar {column}",
  "deps/extra/data_table/data_table.Say.table_sort: Sort by": "Ordenar por",
  "deps/extra/data_table/data_table.Say.table_unsorted: Default order": "Orden inicial",
  "deps/extra/data_table/data_table.Say.table_ascending: {column}, ascending": "{column}, ascendente",
  "deps/extra/data_table/data_table.Say.table_descending: {column}, descending": "{column}, descendente",
  "deps/extra/data_table/data_table.Say.table_sort_rank: {column}, sort {rank, number}": "{column}, orden {rank, number}",
  "deps/extra/data_table/data_table.Say.table_blank: (blank)": "(en blanco)",
  "deps/extra/data_table/data_table.Say.table_loading: Loading…": "Cargando…",
  "deps/extra/data_table/data_table.Say.table_no_rows: Nothing here yet": "Todavía no hay nada",
  "deps/extra/data_table/data_table.Say.table_no_matches: No results": "Sin resultados",
  "deps/extra/data_table/data_table.Say.table_no_matches_hint: Try other words, or fewer filters.": "Prueba con otras palabras o con menos filtros.",
  "deps/extra/data_table/data_table.Say.table_clear_filters: Clear filters": "Quitar los filtros",
  "deps/extra/data_table/data_table.Say.table_select_row: Select {row}": "Seleccionar {row}",
  "deps/extra/data_table/data_table.Say.table_select_page: Select all rows shown": "Seleccionar las filas visibles",
  "deps/extra/data_table/data_table.Say.table_select_all: Select all {total, number}": "Seleccionar las {total, number}",
  "deps/extra/data_table/data_table.Say.table_selected: {count, number} of {total, number} selected": "{count, number} de {total, number} seleccionadas",
  "deps/extra/data_table/data_table.Say.table_clear_selection: Clear selection": "Quitar la selección",
  "deps/extra/data_table/data_table.Say.table_showing: {first, number}–{last, number} of {total, number}": "{first, number}–{last, number} de {total, number}",
  "deps/extra/data_table/data_table.Say.table_page_size: Rows per page": "Filas por página",
  "site/src/words.Say.title: Who Held That Domino": "¿Quién tenía esa ficha?",
  "site/src/words.Say.tagline: Replay a hand from one seat, and see what each play and pass gave away.": "Repasa una data desde un asiento y mira lo que delató cada jugada y cada pase.",
  "site/src/words.Say.seat_name: {seat, select, south {South} east {East} north {North} other {West}}": "{seat, select, south {Sur} east {Este} north {Norte} other {Oeste}}",
  "site/src/words.Say.seat_letter: {seat, select, south {S} east {E} north {N} other {W}}": "{seat, select, south {S} east {E} north {N} other {O}}",
  "site/src/words.Say.asleep: Asleep": "Dormidas",
  "site/src/words.Say.to_start: Back to the deal": "Volver al reparto",
  "site/src/words.Say.step_back: Previous move": "Jugada anterior",
  "site/src/words.Say.step_forward: Next move": "Jugada siguiente",
  "site/src/words.Say.to_end: Last move": "Última jugada",
  "site/src/words.Say.autoplay: Replay": "Reproducir",
  "site/src/words.Say.pause: Pause": "Pausa",
  "site/src/words.Say.move_slider: Move": "Jugada",
  "site/src/words.Say.chart: Who could hold it": "Quién podría tenerla",
  "site/src/words.Say.ledger: Where the 55 tiles are": "Dónde están las 55 fichas",
  "site/src/words.Say.on_table: Played": "Jugadas",
  "site/src/words.Say.cell_played: {tile}: played by {name}": "{tile}: la jugó {name}",
  "site/src/words.Say.crosses_in_doubt: {count, plural, one {The cross for {names} is} other {The crosses for {names} are}} in doubt.": "{count, plural, one {El tachón de {names} está} other {Los tachones de {names} están}} en duda.",
  "site/src/words.Say.the_table: The table": "La mesa",
  "site/src/words.Say.line_of_play: The line of play": "Las fichas jugadas",
  "site/src/words.Say.open_ends: Open: {left} and {right}": "Puntas: {left} y {right}",
  "site/src/words.Say.opens: {name} opens": "Sale {name}",
  "site/src/words.Say.lacks: Passed on {numbers}": "Pasó a {numbers}",
  "site/src/words.Say.tile_count: {count, plural, one {# tile} other {# tiles}}": "{count, plural, one {# ficha} other {# fichas}}",
  "site/src/words.Say.pip_count: {pips, plural, one {# pip} other {# pips}}": "{pips, plural, one {# tanto} other {# tantos}}",
  "site/src/words.Say.pip_range: {fewest}–{most}, about {average, plural, one {# pip} other {# pips}}": "{fewest}–{most}, {average, plural, one {cerca de # tanto} other {unos # tantos}}",
  "site/src/words.Say.pips_not_known: Pips not known": "Tantos: no se sabe",
  "site/src/words.Say.holds_pips: {name} holds {pips, plural, one {# pip} other {# pips}}": "{name} tiene {pips, plural, one {# tanto} other {# tantos}}",
  "site/src/words.Say.holds_range: {name} holds from {fewest} to {most} pips, about {average}": "{name} tiene de {fewest} a {most} tantos, con un promedio de {average}",
  "site/src/words.Say.holds_not_known: {name}'s pips aren't known, since the passes can't all be true": "No se saben los tantos de {name}, porque los pases no pueden ser todos ciertos",
  "site/src/words.Say.moves: Plays and passes": "Jugadas y pases",
  "site/src/words.Say.pass_short: pass": "pasa",
  "site/src/words.Say.move_label: Move {number}: {what}": "Jugada {number}: {what}",
  "site/src/words.Say.doubted: in doubt": "en duda",
  "site/src/words.Say.flagged: flagged": "señalada",
  "site/src/words.Say.the_deal: The deal": "El reparto",
  "site/src/words.Say.deal_story: {name} can see ten tiles. Each of the other 45 could be in any of the three other hands, or among the 15 that nobody drew, which are asleep.": "{name} ve diez fichas. Cada una de las otras 45 puede estar en cualquiera de las otras tres manos, o entre las 15 que nadie robó, las dormidas.",
  "site/src/words.Say.plays: {name} plays {tile}": "{name} juega {tile}",
  "site/src/words.Say.passes: {name} passes on {left} and {right}": "{name} se pasa a {left} y {right}",
  "site/src/words.Say.passes_one: {name} passes on {pips}": "{name} se pasa a {pips}",
  "site/src/words.Say.own_move: This tells {name} nothing new, though the rest of the table is watching.": "Esto no le dice nada nuevo a {name}, aunque el resto de la mesa está mirando.",
  "site/src/words.Say.pass_crosses: {count, plural, =0 {That crosses off nothing new.} one {That crosses {name} off # hidden tile.} other {That crosses {name} off # hidden tiles.}}": "{count, plural, =0 {Eso no descarta nada nuevo.} one {Eso descarta a {name} para # ficha oculta.} other {Eso descarta a {name} para # fichas ocultas.}}",
  "site/src/words.Say.was_known: It was already certain that {name} had it.": "Ya era seguro que la tenía {name}.",
  "site/src/words.Say.was_open: Until now, the chart allowed {holders}.": "Hasta ahora, el cuadro admitía: {holders}.",
  "site/src/words.Say.tally: {hands, plural, one {{names} holds} other {Between them, {names} hold}} {held, plural, one {# tile, and the passes leave only one that it can be.} other {# tiles, and the passes leave only # that those can be.}}": "{hands, plural, one {{names} tiene} other {Entre {names} tienen}} {held, plural, one {# ficha, y los pases dejan solo una posible.} other {# fichas, y los pases dejan solo # posibles.}}",
  "site/src/words.Say.counted: So nobody else has any of those, and none is asleep.": "Así que nadie más tiene ninguna de esas, y ninguna está dormida.",
  "site/src/words.Say.settled: Now certain, {name}:": "Ya es seguro, {name}:",
  "site/src/words.Say.reopened: {count, plural, one {# tile gets} other {# tiles get}} a possible holder back.": "{count, plural, one {# ficha recupera} other {# fichas recuperan}} un posible dueño.",
  "site/src/words.Say.went_out: {name} is out of tiles, and the hand is over.": "{name} se pegó, y se acabó la data.",
  "site/src/words.Say.blocked: Four passes in a row: the hand is blocked.": "Cuatro pases seguidos: se trancó el juego.",
  "site/src/words.Say.contradicts: This play contradicts move {number}, where {what}. From here on, that pass is no longer evidence.": "Esta jugada contradice la {number}, en la que {what}. Desde aquí, ese pase ya no cuenta como prueba.",
  "site/src/words.Say.contradicted: This pass is contradicted at move {number}, where {what}. The chart doesn't use that until it happens.": "Este pase queda desmentido en la jugada {number}, en la que {what}. El cuadro no lo tiene en cuenta hasta que ocurre.",
  "site/src/words.Say.withheld: {name} could have played {tiles}.": "{name} podía haber jugado {tiles}.",
  "site/src/words.Say.shortfall: These passes can't all be true: {names} must hold {held, plural, one {# tile} other {# tiles}}, but the passes leave {candidates} to choose from. Until that's cleared up, the chart shows only the passes, with no counting and no odds.": "Estos pases no pueden ser todos ciertos: en manos de {names} hay {held, plural, one {# ficha} other {# fichas}}, pero los pases dejan {candidates} para escoger. Hasta que se aclare, el cuadro muestra solo los pases, sin conteo ni probabilidades.",
  "site/src/words.Say.go_to_move: Go to move {number}": "Ir a la jugada {number}",
  "site/src/words.Say.who_held: Who held the {tile}?": "¿Quién tenía el {tile}?",
  "site/src/words.Say.how_to_read: Reading the chart": "Cómo leer el cuadro",
  "site/src/words.Say.key_possible: {name} could hold the tile.": "{name} podría tener la ficha.",
  "site/src/words.Say.key_crossed: The evidence so far rules {name} out.": "Lo visto hasta ahora descarta a {name}.",
  "site/src/words.Say.key_doubted: This cross rests on a pass that's in doubt, so it may be wrong.": "Un tachón así viene de un pase en duda, y puede ser falso.",
  "site/src/words.Say.key_asleep: It could be asleep, among the 15 left out.": "Podría estar entre las 15 dormidas.",
  "site/src/words.Say.key_changed: The latest move changed it.": "Cambió con esta jugada.",
  "site/src/words.Say.pick_a_tile: Pick any tile for its odds, and the reason for each cross.": "Toca una ficha para ver sus probabilidades y el motivo de cada tachón.",
  "site/src/words.Say.close: Close": "Cerrar",
  "site/src/words.Say.in_own_hand: It's in {name}'s own hand.": "Está en la mano de {name}.",
  "site/src/words.Say.played_at: {name} played it at move {number}.": "{name} la puso en la jugada {number}.",
  "site/src/words.Say.no_tiles_left: Has no tiles left": "Ya no tiene fichas",
  "site/src/words.Say.possible: Possible": "Es posible",
  "site/src/words.Say.counted_out: It takes this tile to make up the {held} held by {names}": "Hace falta para completar {held} en manos de {names}",
  "site/src/words.Say.about_odds: Odds treat every deal that fits the evidence as equally likely. They don't guess at anyone's style.": "Las probabilidades dan el mismo peso a cada reparto que cuadra con lo visto. No adivinan el estilo de nadie.",
  "site/src/words.Say.by_tile: Tile by tile": "Ficha por ficha",
  "site/src/words.Say.by_number: Number by number": "Número por número",
  "site/src/words.Say.number: No.": "N.º",
  "site/src/words.Say.hidden: Hidden": "Ocultas",
  "site/src/words.Say.about_numbers: Ten tiles show each number. The bars give each player's chance of holding at least one.": "Cada número sale en diez fichas. Las barras dan la probabilidad de que cada jugador lleve al menos una.",
  "site/src/words.Say.no_odds: No deal fits these passes, so there are no odds to give.": "Ningún reparto cuadra con estos pases, así que no hay probabilidades.",
  "site/src/words.Say.choices: What {name} could play next": "Lo que {name} podía jugar ahora",
  "site/src/words.Say.choice: Play": "Jugada",
  "site/src/words.Say.leaves: Leaves": "Deja",
  "site/src/words.Say.pips_left: Pips left": "Tantos que quedan",
  "site/src/words.Say.chosen: chosen": "elegida",
  "site/src/words.Say.about_choices: The bars give each player's chance of holding a number that the play leaves open.": "Las barras dan la probabilidad de que cada jugador lleve alguno de los números que quedan en las puntas.",
  "site/src/words.Say.hands: Choose a hand": "Elige una data",
  "site/src/words.Say.untitled: Untitled hand": "Data sin título",
  "site/src/words.Say.delete_hand: Delete this hand": "Borrar esta data",
  "site/src/words.Say.delete_question: Delete “{title}”?": "¿Borrar «{title}»?",
  "site/src/words.Say.delete: Delete": "Borrar",
  "site/src/words.Say.cancel: Cancel": "Cancelar",
  "site/src/words.Say.unreadable_notebook: The hands that were saved in this browser couldn't be read.": "No se pudieron leer las datas guardadas en este navegador.",
  "site/src/words.Say.hands_in_one_piece: Any that could be picked out of the saved text are still listed.": "Las que se pudieron sacar del texto guardado siguen en la lista.",
  "site/src/words.Say.unreadable_hands: {count, plural, one {One hand that was} other {# hands that were}} saved in this browser couldn't be read.": "{count, plural, one {No se pudo leer una data guardada} other {No se pudieron leer # datas guardadas}} en este navegador.",
  "site/src/words.Say.download_unread: Download the saved text": "Descargar el texto guardado",
  "site/src/words.Say.unread_file: unreadable-hands.txt": "datas-ilegibles.txt",
  "site/src/words.Say.discard_unread: Discard that text": "Descartar ese texto",
  "site/src/words.Say.discard_unread_question: Discard the text that couldn't be read?": "¿Descartar el texto que no se pudo leer?",
  "site/src/words.Say.about_discarding: It can't be brought back, so download it first if you may want it.": "No se podrá recuperar, así que descárgalo antes si te puede hacer falta.",
  "site/src/words.Say.damaged_hand: The replay stops early, because move {number} of this saved hand is damaged. Edit the hand to correct it.": "El repaso se corta antes del final, porque la jugada {number} de esta data guardada está dañada. Edita la data para corregirla.",
  "site/src/words.Say.out_of_date: Another tab has changed this hand, so that wasn't done. Check the hand, and try again.": "Otra pestaña cambió esta data, así que eso no se hizo. Revisa la data e inténtalo de nuevo.",
  "site/src/words.Say.saved_apart: Another tab has changed this hand, so yours was saved as a separate one.": "Otra pestaña cambió esta data, así que la tuya se guardó aparte.",
  "site/src/words.Say.new_hand: New hand": "Nueva data",
  "site/src/words.Say.edit_hand: Edit this hand": "Editar esta data",
  "site/src/words.Say.hand_title: Title": "Título",
  "site/src/words.Say.south_field: South, whose view it is": "Sur, desde donde se mira",
  "site/src/words.Say.east_field: East, who plays next": "Este, que juega después",
  "site/src/words.Say.north_field: North, the partner": "Norte, su pareja",
  "site/src/words.Say.west_field: West": "Oeste",
  "site/src/words.Say.opener: Who opened": "Quién salió",
  "site/src/words.Say.dealt: South's tiles: {count} of 10": "Fichas de Sur: {count} de 10",
  "site/src/words.Say.moves_hint: Type them in order, as in 99 95 p 53, where p is a pass. If a tile fits both ends, begin with the number that it was laid on. Or leave this empty, and tap them in at the table.": "Escríbelas en orden, como 99 95 p 53, donde p es un pase. Si una ficha va por las dos puntas, empieza por el número por el que se puso. O deja esto vacío y márcalas luego en la mesa.",
  "site/src/words.Say.save: Save": "Guardar",
  "site/src/words.Say.discard_question: Discard what you've entered?": "¿Descartar lo que anotaste?",
  "site/src/words.Say.discard: Discard": "Descartar",
  "site/src/words.Say.keep_editing: Keep editing": "Seguir editando",
  "site/src/words.Say.too_few_tiles: Pick {missing, plural, one {# more tile} other {# more tiles}}.": "Elige {missing, plural, one {# ficha más} other {# fichas más}}.",
  "site/src/words.Say.unreadable: “{word}” isn't a move. Write a tile as 95 or 9-5, and a pass as p.": "«{word}» no es una jugada. Escribe una ficha como 95 o 9-5, y un pase como p.",
  "site/src/words.Say.refused: Move {number} can't be “{word}”. {reason}": "La jugada {number} no puede ser «{word}». {reason}",
  "site/src/words.Say.hand_is_over: The hand is already over.": "La data ya terminó.",
  "site/src/words.Say.opening_pass: The hand has to open with a tile.": "Hay que salir con una ficha.",
  "site/src/words.Say.already_played: That tile has already been played.": "Esa ficha ya se jugó.",
  "site/src/words.Say.not_in_hand: It's South's turn, and South doesn't have that tile.": "Le toca a Sur, y Sur no tiene esa ficha.",
  "site/src/words.Say.in_hand: That's one of South's tiles, and it isn't South's turn.": "Esa ficha es de Sur, y no le toca a Sur.",
  "site/src/words.Say.does_not_fit: That tile fits neither open end.": "Esa ficha no va por ninguna punta.",
  "site/src/words.Say.other_end: It would if move {number} had gone on the other end. That move fitted both ends, and is written {written} if it went on the {pips}.": "Iría si la jugada {number} se hubiera puesto por la otra. Esa jugada iba por las dos puntas, y se escribe {written} si se puso por el {pips}.",
  "site/src/words.Say.what_next: What did {name} do?": "¿Qué hizo {name}?",
  "site/src/words.Say.pass: Pass": "Se pasó",
  "site/src/words.Say.on_end: On {pips}": "Por el {pips}",
  "site/src/words.Say.nothing_fits: No tile could go here.": "Por aquí no va ninguna ficha.",
  "site/src/words.Say.lay: Play {tile}": "Jugar {tile}",
  "site/src/words.Say.would_contradict: This would contradict a pass": "Esto contradiría un pase",
  "site/src/words.Say.type_moves: Or type moves, as in 95 p 53": "O escribe jugadas, como 95 p 53",
  "site/src/words.Say.add: Add": "Añadir",
  "site/src/words.Say.take_back: Take back the last move": "Quitar la última jugada",
  "site/src/words.Say.go_on: Go on entering moves": "Seguir anotando jugadas",
  "site/src/words.Say.dispute: Dispute this play": "Discutir esta jugada",
  "site/src/words.Say.disputes: Disputed:": "En discusión:",
  "site/src/words.Say.disputed: disputed": "en discusión",
  "site/src/words.Say.before_move: Before {number}: {what}": "Antes de la {number}: {what}",
  "site/src/words.Say.in_dispute: In dispute: {what}": "En discusión: {what}",
  "site/src/words.Say.own_dispute: That's the next move. The chart shows what {name} could have known before making it.": "Es la próxima jugada. El cuadro muestra lo que {name} podía saber antes de hacerla.",
  "site/src/words.Say.other_dispute: That's the next move. The chart is still {viewer}'s view: {name} saw different tiles, but heard the same passes.": "Es la próxima jugada. El cuadro sigue siendo lo que ve {viewer}: {name} veía otras fichas, pero oyó los mismos pases.",
  "site/src/words.Say.had_passed: It leaves {pips} open, after a pass on that number by {names}.": "Deja el {pips} en una punta, tras un pase de {names} a ese número.",
  "site/src/words.Say.dispute_note: What's the argument?": "¿Qué se discute?",
  "site/src/words.Say.settle: Settled": "Resuelto",
  "site/src/words.Say.settle_question: Settle this dispute, and delete its note?": "¿Dar la discusión por resuelta y borrar su nota?",
  "site/src/words.Say.drop_notes_question: {count, plural, one {Delete this note along with its play?} other {Delete these notes along with their plays?}}": "{count, plural, one {¿Borrar esta nota junto con su jugada?} other {¿Borrar estas notas junto con sus jugadas?}}",
  "site/src/words.Say.clear_question: Clear the tiles turned up for {names}?": "¿Quitar las fichas viradas de {names}?",
  "site/src/words.Say.would_not_fit: After this change, they wouldn't fit the hand.": "Con este cambio, ya no cuadrarían con la data.",
  "site/src/words.Say.clear: Clear": "Quitar",
  "site/src/words.Say.about_clearing: They can't be brought back.": "No se podrán recuperar.",
  "site/src/words.Say.tiles_left: The tiles left": "Las fichas que quedaron",
  "site/src/words.Say.player: Player": "Jugador",
  "site/src/words.Say.tiles: Tiles": "Fichas",
  "site/src/words.Say.missing_tiles: There's no result until the tiles of {names} are turned up.": "No hay resultado hasta que se viren las fichas de {names}.",
  "site/src/words.Say.turn_up: Turn up": "Virar",
  "site/src/words.Say.turn_up_for: Turn up {name}'s tiles": "Virar las fichas de {name}",
  "site/src/words.Say.correct_for: Correct {name}'s tiles": "Corregir las fichas de {name}",
  "site/src/words.Say.clear_for: Clear {name}'s tiles": "Quitar las fichas de {name}",
  "site/src/words.Say.tiles_left_by: What {name} had left": "Lo que le quedó a {name}",
  "site/src/words.Say.type_tiles: Type the tiles, as in 53 4-1": "Escribe las fichas, como 53 4-1",
  "site/src/words.Say.tap_tiles: Or tap them: {count} of {wanted}": "O tócalas: {count} de {wanted}",
  "site/src/words.Say.about_set_apart: The dark tiles were played, or are another player's.": "Las fichas oscuras ya se jugaron, o son de otro jugador.",
  "site/src/words.Say.replaces: Saving replaces {tiles}.": "Al guardar se sustituye {tiles}.",
  "site/src/words.Say.not_a_tile: “{word}” isn't a tile. Write one as 95 or 9-5.": "«{word}» no es una ficha. Escríbela como 95 o 9-5.",
  "site/src/words.Say.not_over: The hand isn't over.": "La data no ha terminado.",
  "site/src/words.Say.already_known: {name}'s tiles are already known.": "Ya se conocen las fichas de {name}.",
  "site/src/words.Say.was_played: The {tile} was played.": "El {tile} ya se jugó.",
  "site/src/words.Say.is_souths: The {tile} is {name}'s.": "El {tile} es de {name}.",
  "site/src/words.Say.given_twice: The {tile} is given twice.": "El {tile} está repetido.",
  "site/src/words.Say.given_to: The {tile} has already been given to {name}.": "El {tile} ya se le anotó a {name}.",
  "site/src/words.Say.wrong_count: {name} had {left, plural, one {# tile} other {# tiles}} left, not {given}.": "A {name} le {left, plural, one {quedaba # ficha} other {quedaban # fichas}}, no {given}.",
  "site/src/words.Say.saved_misfit: The tiles saved for {name}, {tiles}, don't fit this hand, so they aren't used.": "Las fichas guardadas de {name}, {tiles}, no cuadran con esta data, así que no se usan.",
  "site/src/words.Say.pips: Pips": "Tantos",
  "site/src/words.Say.winners: {names} win {points, plural, one {# point} other {# points}}.": "{names} ganan {points, plural, one {# punto} other {# puntos}}.",
  "site/src/words.Say.nobody_scores: Opponents tie for the fewest pips, so nobody scores.": "Hay empate a menos tantos entre contrarios, así que nadie se anota.",
  "site/src/words.Say.seen_from: Seen from:": "Vista de:",
  "site/src/words.Say.take_seat: {name}'s seat": "Asiento de {name}",
  "site/src/words.Say.see_it_from: See it from {name}'s seat": "Verla desde el asiento de {name}",
  "site/src/words.Say.seat_needs_tiles: Seeing it from that seat needs {name}'s tiles, which are turned up once the hand is over.": "Para verla desde ese asiento hacen falta las fichas de {name}, que se viran al terminar la data.",
  "site/src/words.Say.turn_up_tiles: Turn up the tiles": "Virar las fichas",
  "site/src/words.Say.see_result: See the result": "Ver el resultado",
  "site/src/words.Say.show_real: Show who really held it": "Mostrar quién la tenía de verdad",
  "site/src/words.Say.really_held: Really {name}'s.": "En realidad, de {name}.",
  "site/src/words.Say.really_asleep: Really asleep.": "En realidad, dormida.",
  "site/src/words.Say.really_unknown: Its real holder is not known.": "No se sabe quién la tenía.",
  "site/src/words.Say.tag_asleep: asleep": "dormida",
  "site/src/words.Say.tag_unknown: not known": "no se sabe",
  "site/src/words.Say.key_real: Who really held it. That's hindsight, and changes no cross or odds.": "Quién la tenía de verdad. Se supo después, y no cambia tachones ni probabilidades.",
  "site/src/words.Say.share: Share this hand": "Compartir esta data",
  "site/src/words.Say.share_link: Link": "Enlace",
  "site/src/words.Say.about_link: The whole hand is inside the link, with its names and notes. Nothing is uploaded.": "La data entera va dentro del enlace, con sus nombres y notas. No se sube nada.",
  "site/src/words.Say.copy_link: Copy": "Copiar",
  "site/src/words.Say.copied: Copied.": "Copiado.",
  "site/src/words.Say.not_copied: This browser wouldn't copy it. Select the link and copy it by hand.": "El navegador no dejó copiarlo. Selecciona el enlace y cópialo a mano.",
  "site/src/words.Say.bad_link: That link is damaged or cut short, so its hand couldn't be opened.": "Ese enlace está dañado o incompleto, y no se pudo abrir la data.",
  "document: Who Held That Domino": "¿Quién tenía esa ficha?",
  "text: This page changed before you could answer “{text}”": "La página cambió antes de que pudieras responder a «{text}»",
  "text: Your changes couldn't be saved on this device.": "No se pudieron guardar los cambios en este dispositivo.",
  "text: A change wasn't kept, because its item has been closed, replaced or removed.": "No se guardó un cambio, porque su elemento se cerró, se sustituyó o se borró.",
  "text: Part of it may have been done, so please check.": "Puede que se haya hecho una parte, así que revísalo.",
  "text: This may or may not have been saved. Please check.": "No se sabe si esto se guardó. Revísalo.",
  "text: Dismiss": "Cerrar",
  "text: This isn't valid.": "Esto no es válido.",
  "text: That could be two numbers. Write {whole} or {decimal}.": "Podrían ser dos números. Escribe {whole} o {decimal}.",
  "text: This page has changed, and your text may not have been saved. You had typed: “{text}”": "La página cambió, y puede que tu texto no se haya guardado. Habías escrito: «{text}»",
  "text: Something went wrong.": "Algo salió mal.",
  "text: This page did not load fully.": "La página no cargó del todo.",
  "text: Reload": "Recargar",
  "text: (what you haven't saved will be lost)": "(se perderá lo que no hayas guardado)",
  "text: Cancel": "Cancelar",
  "text: OK": "Aceptar",
  "text: Notifications": "Avisos",
  "text: This browser is too old for this page, so parts of it may not work.": "Este navegador es demasiado antiguo, y puede que partes de la página no funcionen."
}
