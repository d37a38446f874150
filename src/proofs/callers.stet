// Who may take each step of a session. The claims about a step are on the function that's listed
// here, so these make them true of the whole program.
part of main

import ../corrections { Corrections }
import ../descent
import ../pieces
import ../protocol
import ../responder
import ../sessions { Session }

claim never uses Session.split except [descent.split_all, responder.serve_steps]
claim never uses Session.hand_over except [descent.swap, responder.serve_steps]
claim never uses protocol.send_swap except [descent.swap]
claim never uses protocol.send_listing except [responder.swap]

claim never uses pieces.receive except [descent.swap, responder.swap]
claim never uses Corrections.save except [pieces.receive]
claim never uses Session.count_received except [pieces.receive]
claim never uses Session.hold_back except [pieces.receive]
