stet 55 sha384:26ddffcae810c9e652173bd82c143449b901fbec22662ef3d37be99e9c436ea6b13803723d2f2c6d0cbd96cded67af8a

// All that this program may access.
limits src/main.stet
  may listen on ($HOST or 127.0.0.1):($PORT or 8080)
  may connect to $DATABASE_URL

  // One module says which rows a statement can reach. Plain SQL can reach any.
  only src/access may use server/tables
  nobody may use db.unchecked

  // Every route checks that its caller's token is still good, and a write keeps it so.
  nobody may use http.SignedIn.admit, http.Staff.admit, verbs.HasRole.admit
  only src/routes may use http.Router.writes

  // So a handler can only write to an exam that was locked before it began.
  only src/routes may use src/access.lock_exam

  // So every stored grade is padded, and an upload's time doesn't tell a center what they are.
  only src/sheet_rows may use src/access.own_sheets_to_change, src/access.sheets_to_regrade
  only src/sheet_rows may use src/access.removable_sheets
