// The state of the interface. This module knows nothing about the screen or the disk.
part additions, chosen_poem, entries, message_entry, message_notices

import unicode
import ./agenda
import ./changes { Change }
import ./invitations
import ./meeting { Meeting, Member, Pick, Refusal }
import ./messages { RefusedMessage, SentSheet }
import ./papers { Paper, PaperFile }
import ./pasted
import ./positions

pub table Page | title: Str {
  members      | "Members"
  poems        | "Poems"
  picks        | "Picks"
  discussion   | "Discussion"
  booklet      | "Booklet"
}

// Where the secretary is. Each position is 0 while its list is empty.
pub data Cursor {
  page: Page = :members,
  member: Size = 0,
  poem: Size = 0,
  // A row in the list of those who are waiting to speak.
  speaker: Size = 0,
}

// A question that's open in a dialog.
pub type Question =
  | new_member
  | member_name
  | title
  | allowance(Pick)
  | new_poem
  | poem_text
  // The answer is what was pasted, and the page that's open says whether it's names or poems.
  | preview(is_by_line: Bool)
  | reopen
  | undo_shuffle
  | remark(poem: Size)
  | author
  | mistaken_turn
  | remark_list

// A message that stays until the next key.
pub type Notice = news(Text) | problem(Text)

// The meeting before a change, and where that change was made. It's frozen because the App is
// copied for every key.
type Snapshot { circle: Frozen<Meeting>, place: Place }

pub type App {
  pub readonly circle: Meeting,
  past: List<Snapshot> = [],
  pub cursor: Cursor = Cursor {},
  pub question: Question? = none,
  // What's been typed in answer to the question.
  pub answer: Text = "",
  // The row that's been selected, if the question has a list.
  pub choice: Size? = none,
  // What's been typed in the table, which should be a poem's number, and whether the poem at the
  // cursor counts as chosen when nothing has. Both belong to chosen_poem.stet.
  pub readonly entry: Text = "",
  is_cursor_chosen: Bool = true,
  // The oldest is first.
  pub readonly failed_entries: List<FailedEntry> = [],
  pub notice: Notice? = none,
  // A page sets this, and main takes it and writes the file.
  pub paper_to_write: Paper? = none,
  // The papers' files, as they were last read.
  paper_files: Map<Paper, PaperFile> = Map(),
  // This is kept because a long booklet is too slow to work out for every key.
  pub readonly stale_papers: List<Paper> = [],
  // Why the meeting on the screen isn't on the disk.
  pub save_problem: Text? = none,
}
  claim @stale_papers == papers.stale(@circle, @paper_files)

  // Apart from undo, the meeting changes only by a Change, which is proved to give no author away.
  // Only this module can call commit, and those that do aren't let off.
  claim every method except [undo, undo_without_asking, commit] {
    identical(@circle, old @circle) or Change.apply called
  }

  // A failed entry stays until it's dismissed.
  claim every method except [dismiss_failure] {
    @failed_entries.size >= old @failed_entries.size
      and @failed_entries[..old @failed_entries.size] == old @failed_entries
  }

  // An entry is kept as failed, unless it's blank, or is being typed, taken back or entered.
  claim every method except [extend_entry, shorten_entry, drop_entry, enter_pick] {
    @entry == old @entry
      or trimmed(old @entry).is_empty()
      or @failed_entries.size > old @failed_entries.size
  }

// Opens on the page for the stage that the meeting has reached.
pub fn App.new(take circle: Meeting) -> App {
  claim identical(result.circle, old circle)
  claim result.is_at_next_poem()

  var opened = App { circle }
  opened.open_page(current_stage(opened.circle))
  opened
}

fn current_stage(circle: Meeting) -> Page {
  if circle.poems.is_empty() { return :members }
  if not circle.is_shuffled { return :poems }
  if circle.revealed_count() == circle.poems.size { return :booklet }
  is_discussing =
    circle.revealed_count() > 0 or circle.members.any(member => not member.turns.is_empty())
  if is_discussing { :discussion } else { :picks }
}

// Returns false, and says why, if it's refused.
pub fn App.change(edit self, change: Change) -> ignorable Bool {
  // A refused change leaves the meeting alone, and says why. Any other can be undone.
  claim result or (identical(@circle, old @circle) and @notice is some(:problem(_)))
  claim @is_one_change_from(old self)

  @apply(change) catch refusal {
    @notice = :problem(refusal.message)
    return false
  }

  true
}

// The meeting is as it was, or else one undo would put it back.
spec fn App.is_one_change_from(self, before: App) -> Bool {
  @circle == before.circle
    or (@past.size == before.past.size + 1
      and identical(@past[before.past.size].circle, before.circle))
}

spec fn has_same_settings(before: Meeting, after: Meeting) -> Bool {
  after.title == before.title
    and after.allowance == before.allowance
    and after.is_shuffled == before.is_shuffled
}

fn App.apply(edit self, change: Change) {
  var changed = copy @circle
  change.apply(edit changed)
  @commit(changed)
}

// Every change to the meeting goes through here. One that alters nothing leaves nothing to undo,
// unless whether it did `is_secret`.
fn App.commit(edit self, take changed: Meeting, is_secret: Bool = false) {
  claim if old changed == old @circle and not is_secret {
    identical(@circle, old @circle)
  } else {
    identical(@circle, old changed)
  }

  if is_secret or changed != @circle {
    place = @place()
    @past.push(Snapshot { circle: Frozen.of(replace(edit @circle, changed)), place })
    @stale_papers = papers.stale(@circle, @paper_files)
  }
}

// Takes back the last change, and goes to where it was made, so that the secretary sees it. If
// that change was the shuffle, it asks first.
pub fn App.undo(edit self) {
  // The members' sheets go by the poems' numbers, and there's no redo to bring those back.
  claim if old @circle.is_shuffled { @circle.is_shuffled }

  @leave_entry()
  last = @past.last() else {
    @notice = :problem("There's nothing to undo.")
    return
  }

  if @circle.is_shuffled and not last.circle.is_shuffled { return @ask(:undo_shuffle) }
  @undo_without_asking()
}

pub fn App.undo_without_asking(edit self) {
  claim identical(@circle, (old @past)[old @past.size - 1].circle)

  last = @past.pop() else panic("there's a change to undo")
  @notice = :news("Undone.")
  @question = none
  @return_to(last.place)
  @circle = last.circle.into_owned()
  @stale_papers = papers.stale(@circle, @paper_files)
}

pub fn App.note_file(edit self, paper: Paper, take file: PaperFile) {
  @paper_files[paper] = file
  @stale_papers = papers.stale(@circle, @paper_files)
}

pub fn App.ask(edit self, question: Question, take answer: Text = "") {
  @question = question
  @answer = answer
  @choice = none
}

// Makes the change that answers the open question. If it's refused, the question stays open.
pub fn App.settle(edit self, change: Change) {
  if @change(change) { @question = none }
}

pub fn App.turn_page(edit self, by: Int) {
  claim identical(@circle, old @circle)
  claim @is_at_next_poem()

  @open_page(Page.all[(Int(@cursor.page) + by).floor_mod(Page.all.size)])
}

// The Discussion page opens at the poem that's next, if there is one.
spec fn App.is_at_next_poem(self) -> Bool {
  next = agenda.next_poem(@circle) else return true
  @cursor.page != :discussion or @cursor.poem == next
}

fn App.open_page(edit self, page: Page) {
  @leave_entry()
  @cursor.page = page
  if page == :picks {
    @cursor.member = @circle.members.find_where(member => member.picks.is_empty()) else 0
  }

  if page == :discussion { @discuss(agenda.next_poem(@circle) else @cursor.poem) }
}

pub fn App.discuss(edit self, poem: Size) {
  @cursor.poem = poem
  @cursor.speaker = 0
}
