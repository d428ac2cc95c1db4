// Who is calling, and which rows they may reach. A statement takes each table from one of these
// functions, so a handler can't forget whose rows it may have.

import json { Json }
import keys
import sql { Row }
import time { Date }
import server/auth
import server/db { Tx }
import server/http { MaybeStaff, SignedIn, Staff }
import server/owned
import server/row_ids { Id }
import server/tables
import server/verbs

// ## Callers

// In order of rank, since the library knows a role by its number.
pub type Role = customer | buyer | staff
pub Role is Json
pub Role is Row

// Staff may also do what a buyer does.
pub type Buyer = verbs.HasRole<Text, 1>
claim Int(Role.buyer) == 1

// The first migration adds this account, which is staff.
pub const admin_id = 1

data TokenOwner is Row { id: Int, role: Role }

// The admin's token is a setting. Every other is stored, as its hash.
pub fn sign_in(request: http.SignInRequest, admin_token: keys.Key) -> auth.SignIn<Text> {
  proof = auth.verify_key("ADMIN_TOKEN", request.bearer(), admin_token) catch e {
    return auth.key_unavailable(e)
  }

  if proof is not none {
    return auth.by_proof_lookup(proof, _ => :found("{admin_id}", Int(Role.staff)))
  }

  auth.by_hash(request.bearer(), hash => {
    owner = Accounts.whole().find_by_token<TokenOwner>("token_hash", hash) else return :unknown
    :found("{owner.id}", Int(owner.role))
  })
}

// ## Accounts

pub type Accounts {}

Accounts is tables.OfMember {
  name = "account"
  member_column = "id"
}

pub fn accounts_for_staff(staff: Staff<Text>) -> sql.Writable<Accounts, sql.Everyone> {
  Accounts.whole().for_staff(staff)
}

// ## Products

pub type Products {}
pub data Product is Json, Row { id: Id<Products>, sku: Text, expected_on: Date }

Products is tables.Shared { name = "product" }

pub Products is row_ids.Table {
  Key = Int
  fn column() -> row_ids.Column { Products.whole().ids_in("id") }
}

pub fn products() -> sql.Rows<Products> { Products.rows().read_only() }

// Returns those of these products that exist, and keeps their dates from changing until the commit.
// The lock isn't shared, since a stream of sharers would keep a buyer waiting for as long as it
// lasted.
pub fn lock_products(edit tx: Tx, ids: [Int]) -> List<Int> {
  tx.all<Int>(
    "select id from {Products.rows()} where id = any({ids}) order by id for no key update"
  )
}

pub fn products_for_buyer(_: Buyer) -> sql.Writable<Products, sql.Everyone> { Products.rows() }

// ## Orders

// Whose orders a request may reach. None means everyone's.
pub type Reach { customer_id: Int? }

pub fn Reach.is_one_customer(self) -> Bool { @customer_id is not none }

pub fn as_staff(_: Staff<Text>) -> Reach { Reach { customer_id: none } }

// package.stet lets only review.stet call this.
pub fn as_job() -> Reach { Reach { customer_id: none } }

// Only the caller's own orders, even if they're staff.
pub fn as_customer(caller: SignedIn<Text>) -> Reach {
  Reach { customer_id: some(caller.id.to_int() else panic("an account's id is a number")) }
}

pub fn as_user(user: MaybeStaff<Text>) -> Reach {
  if user.staff is some(staff) { as_staff(staff) } else { as_customer(user.caller) }
}

pub type Orders {}

Orders is tables.Shared {
  name = "orders"
  fixed = ["customer_id", "reference"]
}

pub Orders is row_ids.Table {
  Key = Int
  fn column() -> row_ids.Column { Orders.whole().ids_in("id") }
}

pub fn orders(reach: Reach) -> sql.Rows<Orders> { orders_to_write(reach).read_only() }

pub fn orders_to_write(reach: Reach) -> sql.Writable<Orders, sql.Everyone> {
  id = reach.customer_id else return Orders.rows()
  Orders.rows().where("customer_id = {id}")
}

pub fn orders_for_job() -> owned.Whole<Orders, tables.Nobody> { Orders.whole() }

// The orders that still wait for a product, so that a buyer can have them reviewed.
pub fn orders_awaiting(_: Buyer, product_id: Int) -> sql.Writable<Orders, sql.Everyone> {
  Orders.rows().where("""
    id in (select line.order_id from {lines(Reach { customer_id: none })}
      where line.product_id = {product_id} and line.is_open)
    """)
}

// ## What belongs to an order

fn parents(reach: Reach) -> sql.Parents<Orders> { orders_to_write(reach).as_parents() }

pub type Lines {}

Lines is tables.OfParent {
  Parent = Orders
  name = "line"
  parent_column = "order_id"
  mentions = ["gift"]
}

pub fn lines(reach: Reach) -> sql.Rows<Lines> { Lines.under(parents(reach)).readable() }

pub fn lines_to_write(reach: Reach, order_id: Int) -> sql.Writable<Lines> {
  Lines.under(parents(reach)).writable().under_parent(order_id)
}

pub type Shipments {}

Shipments is tables.OfParent {
  Parent = Orders
  name = "shipment"
  parent_column = "order_id"
  mentions = ["line_number"]
}

pub fn shipments(reach: Reach) -> sql.Rows<Shipments> { Shipments.under(parents(reach)).readable() }

pub fn shipments_to_write(reach: Reach, order_id: Int) -> sql.Writable<Shipments> {
  Shipments.under(parents(reach)).writable().under_parent(order_id)
}

pub type Refunds {}

Refunds is tables.OfParent {
  Parent = Orders
  name = "refund"
  parent_column = "order_id"
  mentions = ["line_number"]
  fixed = ["order_id", "line_number", "units", "cents"]
}

pub Refunds is row_ids.Table {
  Key = Int
  fn column() -> row_ids.Column { Refunds.whole(Orders.whole()).ids_in("id") }
}

pub fn refunds(reach: Reach) -> sql.Rows<Refunds> { Refunds.under(parents(reach)).readable() }

pub fn refunds_to_write(reach: Reach, order_id: Int) -> sql.Writable<Refunds> {
  Refunds.under(parents(reach)).writable().under_parent(order_id)
}

pub fn refunds_for_staff(staff: Staff<Text>) -> sql.Writable<Refunds, sql.Children> {
  Refunds.under(parents(as_staff(staff))).writable()
}

pub type Notices {}

Notices is tables.OfParent {
  Parent = Orders
  name = "notice"
  parent_column = "order_id"
  mentions = ["line_number"]
}

pub fn notices(reach: Reach) -> sql.Rows<Notices> { Notices.under(parents(reach)).readable() }

// Ids aren't committed in order. So a transaction shares this lock from before its notices get
// theirs, and a reader who's granted it outright knows that the earlier ones have all ended.
const notices_lock: Sql = "hashtext(current_schema() || '.notice')"

pub fn notices_to_write(edit tx: Tx, reach: Reach, order_id: Int) -> sql.Writable<Notices> {
  tx.execute("select pg_advisory_xact_lock_shared({notices_lock})")
  Notices.under(parents(reach)).writable().under_parent(order_id)
}

// Returns the latest notice's id, once no notice can turn up with a lower one. New notices wait
// meanwhile, so it's only for staff.
pub fn last_settled_notice(staff: Staff<Text>) -> Int {
  last = db.one<Int>("select id from {notices(as_staff(staff))} order by id desc limit 1") else 0
  _ = db.one<Int>("select 1 from pg_advisory_xact_lock({notices_lock})")
  last
}

pub type Consents {}

Consents is tables.OfParent {
  Parent = Orders
  name = "consent"
  parent_column = "order_id"
  mentions = ["line_number"]
}

pub fn consents(reach: Reach) -> sql.Rows<Consents> { Consents.under(parents(reach)).readable() }

pub fn consents_to_write(reach: Reach, order_id: Int) -> sql.Writable<Consents> {
  Consents.under(parents(reach)).writable().under_parent(order_id)
}
