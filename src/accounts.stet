// The manager hands out tokens, to people and to the robot.
import json { Json }
import server/auth
import server/db { Tx }
import server/http
import server/verbs { Verbs }
import ./access { Manager, Role }
import ./units { Name }

pub fn add_routes(edit router: http.Router<Text>) {
  router.change("PUT /accounts/:name", issue_token)
  router.change("DELETE /accounts/:name", remove_account)
}

data Account is Json { role: Role }

// The account's last token, if it had one, stops working.
fn issue_token(manager: Manager, edit tx: Tx, name: Name, account: Account) -> http.Response {
  token = auth.new_token()
  tx.execute("""
    insert into {access.edit_accounts(manager)} (name, role, token_hash)
    values ({name}, {account.role}, {token.hash})
    on conflict (name) do update set role = excluded.role, token_hash = excluded.token_hash
    """)
  http.json_with_token(200, "token", token)
}

fn remove_account(manager: Manager, edit tx: Tx, name: Name) {
  tx.must_change("delete from {access.edit_accounts(manager)} where name = {name}")
}
