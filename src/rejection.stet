// Why a request was rejected. The client gets "ERR" and the case's name, and nothing has changed.
pub type Rejection =
  | unknown    // There's no such command.
  | args       // It has the wrong number of arguments.
  | name       // A name or a reference is malformed.
  | number     // A number is malformed or out of range.
  | mealtime   // The mealtime is malformed.
  | diet       // The diet has a label that isn't known.
  | forbidden  // The command is for another role.
  | missing    // There's no such thing, or it belongs to someone else.
  | over       // It's for more portions than there are.
  | nothing    // The kitchen has nothing ready that this vehicle can take to a waiting order.
  | conflict   // It contradicts an earlier request, or food that's been sent doesn't suit it.
  | quota      // The caller has reached one of its quotas.
