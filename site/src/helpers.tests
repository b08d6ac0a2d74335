// Small menus for page tests to open.
import json
import test_tabs { BrowserTab, open_tab }
import ./rules/block { Block, Kind, Length, PressRule }
import ./rules/caller { Caller, HeardTime, Press }
import ./rules/menu { Menu, PhoneKey, Question }
import ./rules/project { Project }

pub fn blocks_of(parts: [(Kind, PressRule, Length)]) -> List<Block> {
  List.filled_by(parts.size, i => Block {
    id: i + 1,
    kind: parts[i].0,
    rule: parts[i].1,
    length: parts[i].2,
  })
}

// The menu has one caller, on a line with no delay.
pub fn open_menu(
  questions: List<Question>,
  keys: [(PhoneKey, HeardTime)],
  goal: Int? = none,
) -> BrowserTab {
  presses =
    List.filled_by(keys.size, i => Press { id: i + 1, phone_key: keys[i].0, wait: keys[i].1 })
  caller = Caller { id: 1, name: "Farmer", presses, goal }
  tab = open_tab("/")
  tab.store(:local, "project", json.encode(Project { menu: Menu { questions }, callers: [caller] }))
  tab.reload()
  tab
}
