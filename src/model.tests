// A slow, plain version of the rules, written from SPEC.md, NOTES.md and the tickets. It calls
// none of the server's code, so that a mistake there can't be in both.

// One reading. `day` is a day of January 2027.
pub data Entry { day: Int, crew: Text, electrode: Text, potential: Int }

pub fn Entry.words(self) -> Text {
  "2027-01-{@day.zero_pad(2)} {@crew} {@electrode} {@potential}"
}

pub fn Entry.converted(self) -> Int {
  match @electrode {
    "CSE" => @potential
    "SCE" => @potential - 70
    "SSC" => @potential - 50
    "ZINC" => @potential - 1100
    else => panic("no such electrode")
  }
}

pub fn Entry.verdict(self) -> Text {
  if @converted() > -850 { "{@converted()} fail" } else { "{@converted()} pass" }
}

// Returns the one type of electrode that a day's readings used, or none if they differ.
fn electrode_on(entries: [Entry], day: Int) -> Text? {
  used = Set.of(entries.filter(entry => entry.day == day).map(entry => entry.electrode)).keys()
  if used.size == 1 { used[0] } else { none }
}

// The entries may be in any order.
pub fn status(entries: [Entry]) -> Text {
  if entries.is_empty() { return "unsurveyed" }
  failed_days = entries.filter(entry => entry.converted() > -850).map(entry => entry.day)
  last_failure = failed_days.max() else return "compliant"

  days_since = Set.of(entries.map(entry => entry.day).filter(day => day > last_failure)).keys()
  electrodes = days_since.sorted().map(day => electrode_on(entries, day))
  for i in 1..electrodes.size {
    if electrodes[i] is not none and electrodes[i] == electrodes[i - 1] { return "compliant" }
  }

  if electrodes.last() is some(some(latest)) { "deficient 1/2 {latest}" } else { "deficient 0/2" }
}

// Returns the reply to HISTORY.
pub fn history(position: Int, entries: [Entry]) -> Text {
  var reply = "OK {entries.size} {position} {status(entries)}\n"
  for entry in entries.sorted_by(each => (each.day, each.crew[..])) {
    so_far = entries.filter(each => each.day <= entry.day)
    reply.add("{entry.words()} {entry.verdict()} {status(so_far)}\n")
  }

  reply
}

// Returns the reply to FILE.
pub fn file(edit entries: List<Entry>, entry: Entry) -> Text {
  if entries.has(entry) { return "OK duplicate {entry.verdict()} {status(entries)}\n" }
  if entries.first_where(each => each.day == entry.day and each.crew == entry.crew)
      is some(stored) {
    return "ERR conflict {stored.electrode} {stored.potential}\n"
  }

  entries.push(entry)
  "OK stored {entry.verdict()} {status(entries)}\n"
}

data Post {
  meters: Int,
  entries: List<Entry> = [],           // the readings that stand
  voided: Map<Entry, Entry?> = Map(),  // the others, each with its correction
  audit: Text = "",
  old_names: List<Text> = [],
}

// Every station, by name. Each method returns the reply to its request.
pub type Route { posts: Map<Text, Post> = Map() }

pub fn new_route() -> Route { Route {} }

// Returns the present name of the station that gave this one up, if any did.
fn Route.keeper_of(self, old_name: Str) -> Text? {
  for name, post in @posts {
    if post.old_names.has(old_name) { return name }
  }

  none
}

pub fn Route.place(edit self, name: Str, meters: Int) -> Text {
  edit post = @posts.get(name) else {
    if @keeper_of(name) is not none { return "ERR name_taken\n" }
    @posts[name] = Post { meters }
    return "OK added\n"
  }

  if replace(edit post.meters, meters) == meters { "OK unchanged\n" } else { "OK moved\n" }
}

pub fn Route.rename(edit self, old_name: Str, new_name: Str) -> Text {
  if not @posts.has(old_name) { return "ERR unknown_station\n" }
  if old_name == new_name { return "OK unchanged\n" }
  if @posts.has(new_name) { return "ERR name_taken\n" }
  if @keeper_of(new_name) is some(keeper) and keeper != old_name { return "ERR name_taken\n" }

  @posts[old_name].old_names.push(old_name)
  var renamed = Map<Text, Post>()
  for name, post in @posts {
    renamed[if name == old_name { new_name } else { name }] = post
  }

  @posts = renamed
  "OK renamed\n"
}

pub fn Route.file(edit self, name: Str, entry: Entry) -> Text {
  edit post = @posts.get(name) else return "ERR unknown_station\n"
  if post.voided.has(entry) { return "ERR voided\n" }
  file(edit post.entries, entry)
}

// With `new`, this is CORRECT. The audit has TIME in place of each time.
pub fn Route.void(
  edit self,
  name: Str,
  entry: Entry,
  new: Entry?,
  engineer: Str,
  reason: Str,
) -> Text {
  if not @posts.has(name) { return "ERR unknown_station\n" }
  if not @confirmed(name).has(entry) { return "ERR unknown_reading\n" }

  edit post = @posts[name]
  if post.voided.get(entry) is some(first) {
    return if first == new { "OK duplicate {status(post.entries)}\n" } else { "ERR voided\n" }
  }

  if new is some(values) and post.voided.has(values) { return "ERR voided\n" }
  if new == entry { return "ERR no_change\n" }

  post.entries.retain(each => each != entry)
  post.voided[entry] = new
  change = if new is some(values) {
    "corrected {values.electrode} {values.potential}"
  } else {
    "voided"
  }

  post.audit.add("TIME {engineer} {entry.words()} {entry.verdict()} {change} {reason}\n")

  values = new else return "OK voided {status(post.entries)}\n"
  post.entries.push(values)
  "OK corrected {values.verdict()} {status(post.entries)}\n"
}

// Returns every reading that the station has ever stored.
pub fn Route.confirmed(self, name: Str) -> List<Entry> {
  post = @posts.get(name) else return []
  post.entries + post.voided.keys()
}

pub fn Route.history(self, name: Str) -> Text {
  post = @posts.get(name) else return "ERR unknown_station\n"
  history(post.meters, post.entries)
}

pub fn Route.audit(self, name: Str) -> Text {
  post = @posts.get(name) else return "ERR unknown_station\n"
  "OK {post.voided.size}\n{post.audit}"
}

// Returns a reply with TIME in place of each time, all of which are just after a scene's start.
pub fn without_times(reply: Str) -> Text {
  reply.split('\n')
    .map(line => {
      is_timed = line.starts_with("2027-03-01T09:") and line.get(19) == 'Z'
      if is_timed { "TIME{line[20..]}" } else { "{line}" }
    })
    .join("\n")
}

pub fn Route.deficient(self, one_end: Int, other_end: Int) -> Text {
  var lines = List<(Int, Text)>()
  for name, post in @posts {
    is_inside = (post.meters - one_end) * (post.meters - other_end) <= 0
    standing = status(post.entries)
    latest = post.entries.map(each => each.day).max() else continue
    if is_inside and standing.starts_with("deficient") {
      lines.push((post.meters, "{name} {post.meters} 2027-01-{latest.zero_pad(2)} {standing}\n"))
    }
  }

  "OK {lines.size}\n{lines.sorted().map(line => line.1).join("")}"
}
