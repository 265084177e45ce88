// What the browser keeps between visits.
import json { Json }
import storage
import ../rules/wood { Wood }

data Trophies { woods: List<Wood> = [] }
Trophies is Json

live trophies = storage.slot("trophies", Trophies {})

pub fn has_won(wood: Wood) -> Bool { @trophies.value.woods.has(wood) }

pub fn award_trophy(wood: Wood) {
  @trophies.change(it => if not it.woods.has(wood) { it.woods.push(wood) })
}

live sound = storage.slot("sound", true)

pub live has_sound = @sound.value

pub fn set_sound(is_on: Bool) { @sound.set(is_on) }
