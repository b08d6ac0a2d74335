import ./caller { Caller }
import ./menu { Menu }

// All that the designer makes: a menu, and the callers that she tries it on.
pub data Project { menu: Menu, callers: List<Caller> }
