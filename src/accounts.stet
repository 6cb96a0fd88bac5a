// The board adds accounts for test centers, examiners and its own members, and hands out tokens.
import error
import json { Json }
import sql { Row }
import server/auth
import server/db { Page, Tx }
import server/http { Created }
import server/owned
import server/row
import server/verbs { Verbs }
import ./access { Board, Role }
import ./routes { Router }

pub fn add_routes(edit router: Router) {
  routes.change(edit router, "POST /accounts", add_account)
  router.query("GET /accounts", list_accounts)

  // A token is never stored, so a retry can't be sent the same one. It gets a new one.
  routes.change(edit router, "POST /accounts/:id/token", replace_token, key: :ignored)
}

type Name = Text where 1 <= it.char_count() <= 100

data NewAccount is Json { name: Name, role: Role }
data Added is Json, Row { id: Int }

fn add_account(board: Board, edit tx: Tx, new: NewAccount) -> Created<Added> {
  Created(row.required(tx.execute_one<Added>("""
    insert into {access.accounts(board)} (name, role) values ({new.name}, {new.role}) returning id
    """)))
}

data Account is Json, Row { id: Int, name: Text, role: Role }

fn list_accounts(board: Board, edit tx: Tx, paging: owned.Wanted<1000>) -> Page<Account> {
  tx.page<Account>(access.accounts(board), "id", paging.page())
}

// The account's last token stops working.
fn replace_token(board: Board, edit tx: Tx, id: Int) -> http.Response {
  if id == access.admin_id {
    fail error.conflict("to replace this token, change ADMIN_TOKEN", code: "admin_token")
  }

  token = auth.new_token()
  tx.must_change("update {access.accounts(board)} set token_hash = {token.hash} where id = {id}")
  http.json_with_token(201, "token", token)
}
