// Searches for the logs' old files that are open for writing, whether or not a watcher has seen
// them.
import file_details
import io
import system
import ./census { Census, Writer }
import ./config { Service }
import ./descriptor_names
import ./held { Held, Identity }
import ./old_name
import ./processes { MainProcess }
import ./recovery

// A folder and a name that a log goes by. A log that's named by a link has several.
data Place {
  service: Text,
  pid_file: Path?,
  log: Text,
  // The log's position among all those in the config.
  rank: Size,
  // This has no links in it.
  folder: Text,
  name: Text,
}

// A file whose folder and name fit a place, or did when it was deleted.
data Candidate { place: Place, path: Text, is_deleted: Bool, file: Identity, size: Int }

pub type FoundFile {
  pub readonly service: Text,
  pub readonly log: Text,
  pub readonly path: Text,
  pub readonly is_deleted: Bool,
  pub readonly file: Identity,
  pub readonly size: Int,
  pub readonly pids: List<Int>,
  // Whether the pid file's process or a descendant is among those.
  pub readonly is_open_in_service: Bool,
  place: Place,
  writers: List<Writer>,
}

// Says where a search couldn't look. A gap is a whole folder, or every deleted file.
pub data Problem { message: Text, is_gap: Bool }

fn gap(take message: Text) -> Problem { Problem { message, is_gap: true } }
fn warning(take message: Text) -> Problem { Problem { message, is_gap: false } }

pub type Search {
  // These are in the config's order of logs, then by path, then largest first.
  pub readonly found: List<FoundFile>,
  pub readonly census: Census,
  pub readonly problems: List<Problem>,
  // The inodes of all that have an old file's name, or that the census shows a writer of.
  inodes_in_sight: Set<Int>,
}

// The census also covers the `remembered` files, for `may_turn_up`.
pub fn Search.run(services: [Service], remembered: [Identity] = []) -> Search {
  var problems = List<Problem>()
  places = places_of(services, edit problems)
  var named = List<Candidate>()
  for folder, neighbors in places.group_by(place => copy place.folder) {
    named += named_candidates(folder, neighbors) catch e {
      problems.push(gap("can't search {folder}: {e}"))
      []
    }
  }

  named_files = named.map(candidate => candidate.file)
  unopened = remembered.map(file => Identity { ..file, created: none })
  census = Census.of(named_files + unopened, with_deleted: true)
  deleted = deleted_candidates(census, places, edit problems)
  written = named.filter(candidate => candidate.is_open_in_service(census))
  eligible = without_live_files(written, services) catch e {
    problems.push(gap("can't tell old files from current ones: {e}"))
    []
  }

  found = choose(deleted + eligible).map(chosen => FoundFile.of(chosen, census))
  in_sight = named_files + census.writers.map(writer => writer.file)
  Search { found, census, problems, inodes_in_sight: Set.of(in_sight.map(file => file.inode)) }
}

pub fn Search.has_gap(self) -> Bool {
  @problems.any(problem => problem.is_gap) or not @census.shows_processes
}

// Whether a later search may find this remembered file, whose writers were last known to be these.
pub fn Search.may_turn_up(self, file: Identity, writers: [Int]) -> Bool {
  not @problems.is_empty()
    or @inodes_in_sight.has(file.inode)
    or writers.any(pid => @census.may_have_missed(pid))
}

fn places_of(services: [Service], edit problems: List<Problem>) -> List<Place> {
  var places = List<Place>(), rank: Size = 0
  for service in services {
    for log in service.logs {
      {
        for path in recovery.names_of(log) {
          (folder, name) = locate(path) else continue
          places.push(Place {
            service: service.name,
            pid_file: service.pid_file,
            log: log.display(),
            rank,
            folder,
            name,
          })
        }
      } catch e {
        problems.push(gap("can't search for old files of {log}: {e}"))
      }

      rank += 1
    }
  }

  places
}

// Returns the path's real folder and its name, or none if it leads nowhere.
fn locate(path: Path) -> (Text, Text)? {
  name = system.decode_file_name((try path.name()).bytes)
  (try real_folder(try path.parent()), name)
}

// Like `io.real_path`, but the folder may be missing, since a log can be deleted along with it.
fn real_folder(path: Path) -> Text? {
  io.real_path(path) catch e {
    if e.reason is :invalid { return none }
    if e.reason is not :missing | :not_folder { fail e }
    (parent, name) = try locate(try recovery.names_of(path).last())
    join(parent, name)
  }
}

fn join(folder: Str, name: Str) -> Text { "{folder.trim_suffix("/")}/{name}" }

// Many logs often share one large folder, so it's listed once for all of its places.
fn named_candidates(folder: Str, places: [Place]) -> List<Candidate> {
  names = io.list_names(system.any_path(folder)) catch io.Error {
    reason: :missing | :not_folder,
    ..,
  } {
    return []
  }

  places.flat_map(place => place.candidates_among(names))
}

fn Place.candidates_among(self, names: [Text]) -> List<Candidate> {
  names.filter(name => old_name.fits(name, @name)).filter_map(name => {
    path = join(@folder, name)

    // A link with an old file's name may lead to any of the service's files.
    entry = try file_details.metadata(system.any_path(path), follow: false)
    if entry.kind is not :file { return none }
    file = Identity.unopened(entry)
    Candidate { place: self, path, is_deleted: false, file, size: entry.size }
  })
}

fn deleted_candidates(
  census: Census,
  places: [Place],
  edit problems: List<Problem>,
) -> List<Candidate> {
  var writers = List<Writer>()
  for writer in census.writers {
    size = writer.deleted_size() catch e {
      problems.push(warning("can't tell whether a file is deleted: {e}"))
      continue
    }

    if size is not none { writers.push(writer) }
  }

  links = descriptor_names.read(writers.map(writer => copy writer.descriptor)) catch e {
    problems.push(gap("can't tell what deleted files were called: {e}"))
    return []
  }

  var candidates = List<Candidate>()
  for index, writer in writers {
    candidates += candidates_behind(writer, links[index], places) catch e {
      is_gap = links.all(link => link is none)
      problems.push(Problem { message: "can't tell what a deleted file was called: {e}", is_gap })
      []
    }
  }

  candidates
}

// `link` is what /proc called the writer's file.
fn candidates_behind(writer: Writer, link: Text?, places: [Place]) -> List<Candidate> {
  // The descriptor may have been closed and reused since the census.
  size = writer.deleted_size() else return []
  path = link else fail io.error(writer.descriptor, :denied)
  (folder, some(name)) = path.trim_suffix(" (deleted)").cut_last('/') else return []
  places
    .filter(place => old_name.fits(name, place.name) and place.is_folder_of(writer.pid, folder))
    .map(place => {
      Candidate { place, path: join(place.folder, name), is_deleted: true, file: writer.file, size }
    })
}

// Whether this is the folder that the process knows by that path. In a container, /var/log isn't
// the host's. If it has no such folder, as when that's been deleted too, there's only the path to
// go by.
fn Place.is_folder_of(self, pid: Int, path: Str) -> Bool {
  theirs = held.stat_by_name(system.any_path("/proc/{pid}/root{path}"))
    else return path == @folder.trim_suffix("/")
  held.stat_by_name(system.any_path(@folder)) is some(ours) and ours.is_same_file(theirs)
}

fn Candidate.is_open_in_service(self, census: Census) -> Bool {
  not census.writers_of(@file).is_empty()
    and not MainProcess.read(@place.pid_file).files_in_use([@file], census).is_empty()
}

fn without_live_files(candidates: [Candidate], services: [Service]) -> List<Candidate> {
  live = services.flat_map(service => service.logs.filter_map(log => held.stat_by_name(log)))
  candidates.filter(candidate => not live.any(stat => candidate.file.is_of(stat)))
}

// Gives each file to the log with the longest name, and then the first.
fn choose(candidates: [Candidate]) -> List<Candidate> {
  var seen = Set<Identity>(), chosen = List<Candidate>()
  for candidate in candidates.sorted_by(each => (-each.place.name.size, each.place.rank)) {
    if seen.add(candidate.file) { chosen.push(candidate) }
  }

  chosen.sorted_by(each => (each.place.rank, each.path[..], -each.size))
}

fn FoundFile.of(candidate: Candidate, census: Census) -> FoundFile {
  Candidate { place, path, is_deleted, file, size } = candidate
  FoundFile {
    service: place.service,
    log: place.log,
    path,
    is_deleted,
    file,
    size,
    pids: census.pids_of(file),
    is_open_in_service: candidate.is_open_in_service(census),
    place,
    writers: census.writers_of(file),
  }
}

pub fn FoundFile.description(self) -> Text {
  if @is_deleted { "{@path} (deleted)" } else { @path }
}

// Returns none if the file has been closed or renamed since the search. Its descriptor and its
// inode may both have gone to another file by now, so it's looked at again once it's held.
pub fn FoundFile.open(self) -> Held? {
  for writer in @writers {
    file = Held.open(writer.descriptor) catch io.Error {
      reason: :missing | :not_file | :is_folder,
      ..,
    } {
      continue
    }

    if file.identity.has_inode_of(@file) and @is_still_old(writer) { return file }
  }

  none
}

fn FoundFile.is_still_old(self, writer: Writer) -> Bool {
  if @is_deleted {
    link = descriptor_names.read([writer.descriptor])[0]
    return not candidates_behind(writer, link, [@place]).is_empty()
  }

  file_details.metadata(system.any_path(@path), follow: false) is some(entry)
    and Identity.unopened(entry) == @file
}
