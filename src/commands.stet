// The requests that change the town. Each edits a draft, which is discarded if it's refused.
import ./protocol { Command }
import ./reply { Reply }
import ./town { Town }

pub fn run(edit town: Town, command: Command) -> Reply {
  match command {
    :material(material, packing) => town.set_packing(material, packing)
    :stock(material, units) => town.count_stock(material, units)
  }

  Reply {}
}
