// The fundraiser that most scenes begin with.
import calls { Edit, ExportCall, Seen }
import json
import test_tabs { BrowserTab }
import server/scenarios { TestClient }
import ../share/paper { Paper }
import ./choosing
import ./drawings { Settings }
import ./entries { Receipt }
import ./people { id_of, invited }
import ./pickup { DeskRow, Moved }
import ./prizes { Prize }
import ./closing
import ./slips

// Val is the volunteer who runs it. A method whose name ends in "ing" returns a call, for a scene
// to send as anyone.
pub type Fair { pub readonly id: Text, pub readonly val: TestClient }

pub fn Fair.new(win_limit: Int = 1, locks_at: Moment? = none) -> Fair {
  Fair.with_prizes(["Bike", "Books", "Cake"], win_limit, locks_at)
}

pub fn Fair.with_prizes(names: [Str], win_limit: Int = 1, locks_at: Moment? = none) -> Fair {
  (val, _) = invited("val", :volunteer)
  Fair.run_by(val, Settings { name: "Spring Fair", win_limit, locks_at }, prizes: names)
}

// A drawing in which someone who already has an account takes Val's part.
pub fn Fair.run_by(val: TestClient, settings: Settings, prizes: [Str] = []) -> Fair {
  fair = Fair { id: val.send(Server.drawings.create(settings)), val }
  for name in prizes { fair.add(name) }
  fair
}

// A drawing that's too long for any screen. Its prizes are the cake, and "Prize 2" to "Prize 16".
pub fn Fair.with_many_prizes() -> Fair {
  fair = Fair.with_prizes(["Cake"])
  for n in 2..=16 { fair.add("Prize {n}") }
  fair
}

// Opens one of the volunteers' screens as Val.
pub fn Fair.open(self, screen: Str) -> BrowserTab { @val.open_tab("/drawings/{@id}/{screen}") }

// ## The settings and the prizes

pub fn Fair.settings(self) -> Settings { @val.send(Server.drawings.one(@id)).settings }

pub fn Fair.saving(self, alter: fn(edit Settings)) -> ExportCall<Settings> {
  was = @settings()
  var settings = copy was
  alter(edit settings)
  Server.drawings.update(@id, Edit.of(was, settings))
}

pub fn Fair.prize(self, name: Str) -> prizes.ListedPrize {
  listing = @val.send(Server.prizes.list(@id))
  listing.first_where(listed => listed.prize.name == name) else panic("there's no such prize")
}

// Has Val add a prize.
pub fn Fair.add(self, name: Str) { _ = @val.send(Server.prizes.add(@id, Prize { name })) }

// Has Val remove a prize.
pub fn Fair.remove(self, name: Str) { @val.send(@removing(name)) }

pub fn Fair.removing(self, name: Str) -> ExportCall<()> {
  Server.prizes.remove(@id, Seen.of(@prize(name)))
}

// ## Entries

// Adds a guest, and gives them the next `count` entries.
pub fn Fair.guest(self, name: Str, count: Int) -> TestClient {
  (guest, guest_id) = invited(name)
  _ = @val.send(@giving(guest_id, count))
  guest
}

// Has Val, or else `giver`, give the next `count` entries to someone who has an account.
pub fn Fair.give(self, name: Str, count: Int, giver: TestClient? = none) {
  _ = (giver else @val).send(@giving(id_of(@val, name), count))
}

pub fn Fair.giving(self, guest_id: Str, count: Int) -> ExportCall<Receipt> {
  Server.entries.give(@id, guest_id, count)
}

// Has Val make a slip with the next `count` entries.
pub fn Fair.slip(self, name: Str, count: Int) -> Paper {
  paper_in(@val.send(Server.slips.make(@id, name, count)))
}

pub fn paper_in(reply: Str) -> Paper { json.try_decode<Paper>(reply) else panic("that's no slip") }

pub fn Fair.slip_id(self, paper: Paper) -> Text {
  batches = @val.send(Server.entries.list(@id))
  copy (batches.first_where(batch => batch.first == paper.first) else panic("not given")).guest_id
}

// The volunteers' record, with a line for each batch.
pub fn Fair.record(self) -> List<Text> {
  @val.send(Server.entries.list(@id)).map(batch => {
    voiding = batch.voided_by.map(name => ", voided by {name}") else ""
    "{batch.guest}: {batch.count} from #{batch.first} by {batch.given_by}{voiding}"
  })
}

// The call that drops unused entries in a prize's basket.
pub fn Fair.drop(self, numbers: [Int], name: Str) -> ExportCall<()> {
  Server.choosing.move(@id, numbers, none, @prize(name).id)
}

// ## The draw and the desk

pub fn Fair.closing(self) -> ExportCall<()> { Server.closing.close(@id, Seen.of(@settings())) }

pub fn Fair.row(self, name: Str) -> DeskRow {
  rows = @val.send(Server.pickup.desk(@id))
  rows.first_where(row => row.prize.name == name) else panic("that prize hasn't been drawn")
}

// These two are calls about whoever holds the prize now.
pub fn Fair.passing(self, name: Str) -> ExportCall<List<Moved>> {
  row = @row(name)
  Server.pickup.pass(@id, row.prize_id, row.holder?.entry else panic("nobody holds it"))
}

pub fn Fair.collecting(self, name: Str) -> ExportCall<()> {
  row = @row(name)
  Server.pickup.collect(@id, row.prize_id, row.holder?.entry else panic("nobody holds it"))
}

// `guest` is the name of someone who has been given entries.
pub fn Fair.giving_away(self, name: Str, guest: Str) -> ExportCall<()> {
  batches = @val.send(Server.entries.list(@id))
  batch = batches.first_where(it => it.guest == guest) else panic("they have no entries")
  Server.pickup.give_away(@id, @prize(name).id, batch.guest_id)
}

// ## Two guests who want the same prize

// Ann (#1) and Bo (#3) both like the bike best, and may each win once. Ann also has #2 in the
// books, and Bo has #4 in the cake.
pub fn Fair.with_rivals() -> Fair {
  fair = Fair()
  (ann, bo) = (fair.guest("ann", 2), fair.guest("bo", 2))
  ann.send(fair.drop([1], "Bike"))
  ann.send(fair.drop([2], "Books"))
  bo.send(fair.drop([3], "Bike"))
  bo.send(fair.drop([4], "Cake"))
  fair
}

pub data Rival { name: Text, bike_entry: Int, other_prize: Text }

// Returns whichever rival the shuffle put first for the bike, and then the other.
pub fn Fair.rivals(self) -> (Rival, Rival) {
  ann = Rival { name: "ann", bike_entry: 1, other_prize: "Books" }
  bo = Rival { name: "bo", bike_entry: 3, other_prize: "Cake" }
  if @row("Bike").holder?.name == "ann" { (ann, bo) } else { (bo, ann) }
}
