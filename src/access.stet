// Who is calling, and which rows they may reach. These are parts of one module, so that a caller's
// fields and the whole of each table stay private to it.
part access/callers, access/tokens, access/tables

import error
import json { Json }
import keys
import sql { Row }
import server/auth
import server/db { Tx }
import server/http { SignedIn }
import server/row
import server/tables
import server/verbs
