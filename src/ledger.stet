// Loads and saves an order's lines. No other module writes them.
import server/db { Tx }
import ./access { Product, Reach }
import ./consent { Line }

pub fn lines_of(edit tx: Tx, reach: Reach, order_id: Int) -> Map<Int, Line> {
  lines =
    tx.all<Line>("select * from {access.lines(reach)} where order_id = {order_id} order by number")
  Map.of(lines, line => (line.number, line))
}

pub fn products_of(edit tx: Tx, lines: Map<Int, Line>) -> Map<Int, Product> {
  ids = lines.map((_, line) => line.product_id)
  products = tx.all<Product>("select * from {access.products()} where id = any({ids})")
  Map.of(products, product => (product.id.value, product))
}

pub fn add_lines(edit tx: Tx, reach: Reach, order_id: Int, lines: [Line]) {
  _ = tx.insert_all(access.lines_to_write(reach, order_id), lines)
}
