// Who may take each step of a session. The claims about a step are on the function that's listed
// here, so these make them true of the whole program.
part of main

import ../corrections
import ../pieces
import ../protocol
import ../responder
import ../sessions

claim never uses corrections.Corrections.save except [pieces.receive]
claim never uses sessions.Session.count_received except [pieces.receive]
claim never uses sessions.Session.hold_back except [pieces.receive]
claim never uses protocol.send_listing except [responder.swap]
