// Who is calling, and which rows they may reach. A statement takes each table from one of these
// functions, so a handler can't forget whose rows it may have.

import json { Json }
import keys
import sql { Row }
import time { Date }
import server/auth
import server/http { Staff }
import server/row_ids { Id }
import server/tables
import server/verbs

// ## Callers

// In order of rank, since the library knows a role by its number.
pub type Role = customer | buyer | staff
pub Role is Json
pub Role is Row

// Staff may also do what a buyer does.
pub type Buyer = verbs.HasRole<Text, 1>
claim Int(Role.buyer) == 1

// The first migration adds this account, which is staff.
const admin_id: Str = "1"

data TokenOwner is Row { id: Int, role: Role }

// The admin's token is a setting. Every other is stored, as its hash.
pub fn sign_in(request: http.SignInRequest, admin_token: keys.Key) -> auth.SignIn<Text> {
  proof = auth.verify_key("ADMIN_TOKEN", request.bearer(), admin_token) catch e {
    return auth.key_unavailable(e)
  }

  if proof is not none {
    return auth.by_proof_lookup(proof, _ => :found(copy admin_id, Int(Role.staff)))
  }

  auth.by_hash(request.bearer(), hash => {
    owner = Accounts.whole().find_by_token<TokenOwner>("token_hash", hash) else return :unknown
    :found("{owner.id}", Int(owner.role))
  })
}

// ## Accounts

pub type Accounts {}

Accounts is tables.OfMember {
  name = "account"
  member_column = "id"
}

pub fn accounts_for_staff(staff: Staff<Text>) -> sql.Writable<Accounts, sql.Everyone> {
  Accounts.whole().for_staff(staff)
}

// ## Products

pub type Products {}
pub data Product is Json, Row { id: Id<Products>, sku: Text, expected_on: Date }

Products is tables.Shared { name = "product" }

pub Products is row_ids.Table {
  Key = Int
  fn column() -> row_ids.Column { Products.whole().ids_in("id") }
}

pub fn products() -> sql.Rows<Products> { Products.rows().read_only() }

pub fn products_for_buyer(_: Buyer) -> sql.Writable<Products, sql.Everyone> { Products.rows() }
