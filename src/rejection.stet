// Why a command was rejected. The client gets "ERR" and the case's name.
pub type Rejection =
  | command   // There's no such command, or it has the wrong number of words.
  | value     // A word is malformed or out of range, or a reported departure is impossible.
  | token     // The first line wasn't HELLO with a known token.
  | role      // The command is only for this route's bus, or only for other routes.
  | date      // The trip isn't yesterday's, today's or tomorrow's.
  | trip      // No trip starts at that time.
  | stop      // The trip has no such stop.
  | order     // The bus hasn't left the stop before, or for STAY, has left the one after.
  | early     // A reported departure is before the timetable, or a promise at that stop.
  | terminus  // Nobody boards at the last stop.
  | many      // The route has too many requests on this trip.
  | request   // That bus hasn't asked for a wait there.
  | left      // The bus has left that stop, so it's too late to cancel, or to link that trip.
  | offer     // That wait isn't on offer, or no longer is.
  | link      // One bus can't run those trips in turn, or one of them is linked to another.
