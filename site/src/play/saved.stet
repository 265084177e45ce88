// What the browser keeps between visits.
import json { Json }
import storage
import ../rules/wood { Wood }
import ./kept { Kept }
import ./notices
import ./win { Win }

data Trophies { woods: List<Wood> = [] }
Trophies is Json

fn Trophies.add(edit self, win: Win) {
  // A win earns its own wood's trophy and no other, and takes none away.
  claim every wood: Wood {
    @woods.has(wood) == (wood == win.wood or old @woods.has(wood))
  }

  if not @woods.has(win.wood) { @woods.push(win.wood) }
}

live trophies = storage.slot("trophies", Trophies {})

pub fn has_won(wood: Wood) -> Bool { @trophies.value.woods.has(wood) }

pub fn award_trophy(win: Win) { @trophies.change(it => it.add(win)) }

live sound = storage.slot("sound", true)

pub live has_sound = @sound.value

pub fn set_sound(is_on: Bool) { @sound.set(is_on) }

// The contest isn't in a slot, since it has to be removable even when storage is full.
const contest_key = "contest"

pub var kept = stored_contest()

// Whether the browser refused the contest's latest save.
pub var has_failed_to_keep = false

live other_tabs = storage.watch(contest_key, on.outside_change: read_contest())

task check_at_opening { read_contest() }

fn stored_contest() -> Kept? { Kept.read(try Storage.get(:local, contest_key)) }

fn read_contest() {
  @kept = stored_contest()
  if @kept is not none or Storage.get(:local, contest_key) is none { return }
  forget_contest()
  notices.damaged_contest()
}

pub fn keep_contest(contest: Kept) {
  claim before Storage.set(_, key, _) { key == contest_key }

  if Storage.set(:local, contest_key, contest.write()) {
    @kept = contest
    @has_failed_to_keep = false
    return
  }

  // An older save would let a reload take back whatever has happened since.
  forget_contest()
  @has_failed_to_keep = true
}

pub fn forget_contest() {
  claim before Storage.set(_, key, _) { key == contest_key }

  _ = Storage.set(:local, contest_key, none)
  @kept = none
  @has_failed_to_keep = false
}
