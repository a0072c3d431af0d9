// A small valley for the tests to share. Each test lists its own porters and goods.
//
//   Road - Bridge - Camp - Pass - Hospital, and a side path from Bridge to Farm
//
// There's no food from Bridge to Pass. Camp has no lodge, and the hut at Pass sells nothing.
import ./order { Order }
import ./trail { PlaceId }

const valley = """
  [terms]
  road end                 | Road
  hospital                 | Hospital
  daily wage               | 1000
  ration kg                | 1
  ration price             | 300
  walking days before rest | 4
  [stages]
  from   | to       | food | max kg | pay per kg
  Road   | Bridge   | yes  |        | 10
  Bridge | Camp     | no   |        | 10
  Camp   | Pass     | no   | 28     | 20
  Pass   | Hospital | yes  |        | 10
  Bridge | Farm     | yes  |        |
  [lodges]
  place    | beds | food | price
  Road     | 20   | yes  | 200
  Bridge   | 20   | yes  | 200
  Pass     | 20   | no   | 100
  Hospital | 20   | yes  |
  """

// Each argument is the rows of a table, with a semicolon between one row and the next.
pub fn valley_text(porters: Str, goods: Str, boxes: Str = "", agreements: Str = "") -> Text {
  tables = """
    [porters]
    name | home | agreed kg | gear kg; {porters}
    [goods]
    item | count | kg each | urgency | chilled; {goods}
    [boxes]
    name | count | empty kg | holds kg | cold hours; {boxes}
    [agreements]
    porter | from | to | agreed kg; {agreements}
    """
  "{valley}\n{tables.replace(";", "\n")}"
}

pub fn valley_order(porters: Str, goods: Str, boxes: Str = "", agreements: Str = "") -> Order {
  Order.read(valley_text(porters, goods, boxes, agreements))
}

// The calendar's three tables, to add to an order. Rows are written as for `valley_text`.
pub fn calendar_text(away: Str = "", shut: Str = "", booked: Str = "") -> Text {
  tables = """
    ; [away]; porter | first day | last day; {away}
    [shut]; from | to | first day | last day; {shut}
    [booked]; place | beds | first day | last day; {booked}
    """
  tables.replace(";", "\n")
}

// The same, for the table of extras.
pub fn extras_text(extras: Str) -> Text {
  "; [extras]; item | count | kg each; {extras}".replace(";", "\n")
}

pub fn place(order: Order, name: Str) -> PlaceId {
  PlaceId(order.trail.places.find_where(each => each.name == name) else panic("no such place"))
}
