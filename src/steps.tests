// Generated requests, and a check of their replies against the model.
import ./model { Entry, Route }

const route_end = 100_000_000

// There are few of each thing, so that filings often share a station, a date or a crew.
pub type Day = Int where 1 <= it <= 6
pub type Crew = ann | bo
pub type Site = near | far | spare
pub type Meters = Int where 0 <= it <= route_end

pub table Sample | electrode: Str | potential: Int {
  cse_pass       | "CSE"          | -850
  cse_high       | "CSE"          | -1200
  cse_fail       | "CSE"          | -849
  sce_pass       | "SCE"          | -780
  ssc_fail       | "SSC"          | -799
  zinc_pass      | "ZINC"         | 250
}

pub data Upload { site: Site, day: Day, crew: Crew, sample: Sample }

// A drawn reading is seldom one that was stored, so `pick` chooses among those if there are any.
pub data Target { upload: Upload, pick: u8? }

pub type Step =
  | place(Site, Meters)
  | rename(Site, Site)
  | file(Upload)
  | refile(Target)
  | void(Target)
  | correct(Target, Sample)

// A request, and the reply that the model gives it.
pub data Exchange { request: Text, reply: Text }

// These leave one site unregistered.
pub const first_steps: List<Step> = [:place(:near, 0), :place(:far, 1)]

fn entry_of(upload: Upload) -> Entry {
  Entry {
    day: upload.day,
    crew: upload.crew.name.upper_ascii(),
    electrode: upload.sample.electrode,
    potential: upload.sample.potential,
  }
}

fn entry_at(route: Route, target: Target) -> Entry {
  stored = route.confirmed(target.upload.site.name.upper_ascii())
  if target.pick is some(pick) and stored.size > 0 { return stored[Int(pick) % stored.size] }
  entry_of(target.upload)
}

fn file(edit route: Route, site: Site, entry: Entry) -> Exchange {
  Exchange {
    request: "FILE {site.name} {entry.words()}",
    reply: route.file(site.name.upper_ascii(), entry),
  }
}

fn void(edit route: Route, site: Site, entry: Entry) -> Exchange {
  Exchange {
    request: "VOID {site.name} {entry.words()} kim A slip",
    reply: route.void(site.name.upper_ascii(), entry, none, "KIM", "A slip"),
  }
}

fn correct(edit route: Route, site: Site, entry: Entry, sample: Sample) -> Exchange {
  new = Entry { ..entry, electrode: sample.electrode, potential: sample.potential }
  Exchange {
    request: "CORRECT {site.name} {entry.words()} {new.electrode} {new.potential} lee Field  book",
    reply: route.void(site.name.upper_ascii(), entry, new, "LEE", "Field book"),
  }
}

pub fn take_step(edit route: Route, step: Step) -> Exchange {
  match step {
    :place(site, meters) => Exchange {
      request: "STATION {site.name} {meters}",
      reply: route.place(site.name.upper_ascii(), meters),
    }
    :rename(from, to) => Exchange {
      request: "RENAME {from.name} {to.name}",
      reply: route.rename(from.name.upper_ascii(), to.name.upper_ascii()),
    }
    :file(upload) => file(edit route, upload.site, entry_of(upload))
    :refile(target) => file(edit route, target.upload.site, entry_at(route, target))
    :void(target) => void(edit route, target.upload.site, entry_at(route, target))
    :correct(target, sample) =>
      correct(edit route, target.upload.site, entry_at(route, target), sample)
  }
}

pub fn segment(route: Route, one_end: Int, other_end: Int) -> Exchange {
  Exchange {
    request: "DEFICIENT {one_end} {other_end}",
    reply: route.deficient(one_end, other_end),
  }
}

// Asks for all that the desk knows.
pub fn overview(route: Route) -> List<Exchange> {
  histories = Site.all.map(site => Exchange {
    request: "HISTORY {site.name}",
    reply: route.history(site.name.upper_ascii()),
  })

  audits = Site.all.map(site => Exchange {
    request: "AUDIT {site.name}",
    reply: route.audit(site.name.upper_ascii()),
  })

  histories + audits + [segment(route, 0, 1), segment(route, 0, route_end)]
}
