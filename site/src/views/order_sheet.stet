// The order, or what's left to do before there can be one.
import browser
import csv
import fields
import icons { Icon }
import extra/data_table
import widgets/dialog
import ../rules/order { Order }
import ../rules/piece { Piece }
import ../rules/room { Room }
import ../studio
import ./closed_in { ClosedInWarning }
import ./drawing { Sketch }
import ./room_plan { RoomSketch }
import ./unfinished { Unfinished }
import ./verdict { RoomWarning }
import ./words { dollars, names_text, place_text, size_text }

pub data Row { part: Text, category: Text, quantity: Int, each: Int, amount: Int }
pub Row is fields.Fields

const columns = [
  data_table.column("part", "Part", cell_class: "wrap"),
  data_table.column("category", "Category"),
  data_table.column("quantity", "Quantity"),
  data_table.column("each", "Each"),
  data_table.column("amount", "Amount"),
]

// The catalog has fewer parts than this, so an order is never cut short.
const one_page = data_table.Query { page_size: 200 }

fn rows_of(order: Order) -> List<Row> {
  order.lines().map(line => Row {
    part: line.part.label(),
    category: line.part.category().label,
    quantity: line.quantity,
    each: line.part.price(),
    amount: line.amount(),
  })
}

fn download(order: Order) {
  var sheet = csv.Writer.for_people(',')
  sheet.write_row(["Part", "Category", "Quantity", "Each (USD)", "Amount (USD)"])
  for row in rows_of(order) {
    sheet.write_row([row.part, row.category, "{row.quantity}", "{row.each}", "{row.amount}"])
  }

  // Excel reads accents properly only after a byte-order mark.
  Files.download(File(["\u{feff}{sheet.take_text()}"], "sofa-order.csv"))
}

pub view OrderSheet(on.close) {
  <dialog.Sheet side={:right} class="order" aria-label="Your order" on.close={on.close()}>
    <header>
      <h2>"Your order"</h2>
      <button class="ghost icon" aria-label="Close" on.click={on.close()}>
        <Icon name={icons.x}/>
      </button>
    </header>
    if Order.of(studio.current) is some(order) { <Completed order={order}/> } else { <Unfinished/> }
  </dialog.Sheet>
}

view Completed(order: Order) {
  var query = one_page
  live rows = rows_of(order)
  live table = data_table.table(@rows, row => row.part, columns, @query, on.query: @query = value)
  live pieces = studio.sofa.pieces

  <ClosedInWarning pieces={@pieces}/>
  <RoomWarning design={studio.current}/>
  <div class="overview">
    <Sketch pieces={@pieces}/>
    <dl class="summary">
      <dt>"Left to right"</dt>
      <dd>{names_text(@pieces)}</dd>
      <dt>"Size"</dt>
      <dd>{size_text(@pieces)}</dd>
      if studio.current.has_spare_arms {
        <dt>"For later"</dt>
        <dd>"One more left arm and one more right arm, to split it into two sofas"</dd>
      }
    </dl>
  </div>
  if studio.current.room is some(room) { <RoomOverview room={room} pieces={@pieces}/> }
  <p class="hint">
    "Left and right are as you face the sofa. Each hook plate drops over the pin plate of the piece to its right."
  </p>
  <data_table.Table table={@table} label="Parts" class="parts" cards={false}>
    view cell(row, field) {
      match field {
        "each" => "{dollars(row.each)}"
        "amount" => "{dollars(row.amount)}"
        else => "{@table.cell_text(row, field)}"
      }
    }
  </data_table.Table>
  <footer>
    <button on.click={download(order)}><Icon name={icons.download}/>"Download"</button>
    <button on.click={Window.print()}><Icon name={icons.printer}/>"Print"</button>
    <p class="total">"Total " <strong>{dollars(order.total())}</strong></p>
  </footer>
}

view RoomOverview(room: Room, pieces: List<Piece>) {
  <div class="overview in-room">
    <RoomSketch room={room} pieces={pieces}/>
    <dl>
      <dt>"Room"</dt>
      <dd>
        "{room.size.width} cm wide and {room.size.depth} cm deep, with the back wall at the top"
      </dd>
      <dt>"Place"</dt>
      <dd>"With any recliners open, the sofa is {place_text(room.place)}."</dd>
      if not room.obstacles.is_empty() {
        <dt>"Obstacles"</dt>
        <dd>{List.filled_by(room.obstacles.size, at => room.obstacles[at].name(at)).join(", ")}</dd>
      }
    </dl>
  </div>
}
