// What the browser keeps between visits.
import json { Json }
import storage
import ../rules/wood { Wood }
import ./win { Win }

data Trophies { woods: List<Wood> = [] }
Trophies is Json

fn Trophies.add(edit self, win: Win) {
  // A win earns its own wood's trophy and no other, and takes none away.
  claim every wood: Wood {
    @woods.has(wood) == (wood == win.wood or old @woods.has(wood))
  }

  if not @woods.has(win.wood) { @woods.push(win.wood) }
}

live trophies = storage.slot("trophies", Trophies {})

pub fn has_won(wood: Wood) -> Bool { @trophies.value.woods.has(wood) }

pub fn award_trophy(win: Win) { @trophies.change(it => it.add(win)) }

live sound = storage.slot("sound", true)

pub live has_sound = @sound.value

pub fn set_sound(is_on: Bool) { @sound.set(is_on) }
