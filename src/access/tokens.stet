// Finds whose a token is, and checks that it hasn't been replaced since.
part of access

data TokenOwner is Row { id: Int, role: Role }

// The admin's token is a setting. Every other is stored, as its hash.
pub fn sign_in(request: http.SignInRequest, admin_token: keys.Key) -> auth.SignIn<Identity> {
  proof = auth.verify_key("ADMIN_TOKEN", request.bearer(), admin_token) catch e {
    return auth.key_unavailable(e)
  }

  if proof is not none {
    return auth.by_proof_lookup_with_id(
      proof,
      _ => :found(Identity.admin, Int(Role.board)),
      name_of,
    )
  }

  auth.by_hash_with_id(request.bearer(), find_owner, name_of)
}

fn find_owner(hash: [u8; 32]) -> auth.LookupResult<Identity> {
  owner = Accounts.whole().find_by_token<TokenOwner>("token_hash", hash) else return :unknown
  :found(:account(id: owner.id, token_hash: hash), Int(owner.role))
}

fn name_of(identity: Identity) -> Text { "{identity.account_id()}" }

fn token_replaced() -> error.Error { error.new(401, code: "token_replaced") }

// `sign_in` runs when a request's headers arrive, and its token may have been replaced since.
fn let_in(edit tx: Tx, by: SignedIn<Identity>) -> User {
  if by.id is :account(id, hash) {
    _ = tx.one<Int>("select id from {Accounts.rows()} where id = {id} and token_hash = {hash}")
      else fail token_replaced()
  }

  User { who: by.id, role: by.role }
}

// Fails if the token has been replaced, and otherwise puts that off until this transaction ends.
// The lock isn't a shared one, since overlapping writes could keep that held for ever.
pub fn hold_token(edit tx: Tx, identity: Identity) {
  :account(id, hash) = identity else return
  _ = tx.one<Int>("""
    select id from {Accounts.rows()} where id = {id} and token_hash = {hash} for no key update
    """)
    else fail token_replaced()
}
