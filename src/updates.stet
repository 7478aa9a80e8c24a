// Carries out what the mapper asks of an update: first the renames, and then the approvals and the
// rerouting, which give the next register.
import ./codes { Code }
import ./maps { Name, PathMap }
import ./promises
import ./registers { Register }
import ./renames { Rename, Renamed }
import ./reroutes { Hold, Rerouted }
import ./revisions { Revision }
import ./scopes { Scope }

// What was given to --approve, --reroute and --rename.
pub data Request {
  approved: List<Code> = [],
  rerouted: Set<Scope> = Set(),
  renames: List<Rename> = [],
}

pub data Updated {
  previous: Register,  // What the revision started from, so its doors have their new names
  revision: Revision,
  new_names: Map<Name, Name> = Map(),  // By each door's old name
  kept: Map<Code, Hold> = Map(),       // The covered doors that keep their codes
}

pub fn carry_out(map: PathMap, take previous: Register, request: Request) -> Updated {
  claim if succeeds {
    promises.are_kept(result.revision.register, map, previous, request)
  }

  Renamed { register, new_names } = renames.apply(map, previous, request.renames)
  Rerouted { revision, kept } = reroutes.revise(map, register, request.approved, request.rerouted)
  Updated { previous: register, revision, new_names, kept }
}
