// Handing in a team's dataset, replacing it and withdrawing it.
import error
import json { Json }
import multipart
import server/http { Request, Response, SignedIn }
import server/verbs { Verbs }
import ./access
import ./balance
import ./dropped
import ./lapses
import ./state { database, Dataset, Notes, State, TeamKey, Version }
import ./uploads { Format }

const max_versions = 100

pub fn add_routes(edit router: http.Router<Text>) {
  router.read("GET /rounds/:round/teams/:team/dataset", show)
  router.write("DELETE /rounds/:round/teams/:team/dataset", delete)
  router.stream("GET /rounds/:round/teams/:team/dataset/versions/:number", download)
  router.with(uploads.route_options, group => {
    group.write("PUT /rounds/:round/teams/:team/dataset", upload)
  })
}

// Makes this the team's dataset, and returns its version's number. Sending the latest version
// again doesn't add one, so a retry is safe.
pub fn hand_in(edit state: State, team: TeamKey, version: Version) -> Int {
  claim if succeeds and (old state).is_valid() { state.is_valid() }

  // Whoever opens this dataset next gets this file and these notes.
  claim if succeeds {
    state.offered_file(team.0, team.1) == version.upload.file.sha256
      and state.datasets.row(team)?.latest_version == result
      and state.versions.row((team.0, team.1, result))?.notes == version.notes
  }

  (round, name) = team
  _ = state.open_round(round)

  // Its reader could be one of the first team, or be given both copies.
  if state.versions_with(version.upload.file.sha256).any(key => key.0 == round and key.1 != name) {
    fail error.conflict("another team has handed in this file in this round", code: "same_file")
  }

  var dataset = state.datasets.get(team)
    else Dataset { latest_version: 0, lot: Random.below(1 << 60) }
  is_repeat = state.versions.get((round, name, dataset.latest_version)) is some(latest)
    and latest.upload.is_same_file(version.upload)
    and latest.notes == version.notes

  if not is_repeat {
    if dataset.latest_version >= max_versions {
      fail error.conflict("a dataset has at most {max_versions} versions", code: "too_many")
    }

    dataset.latest_version += 1
    state.versions.insert((round, name, dataset.latest_version), version)
  }

  dataset.is_withdrawn = false
  state.datasets.put(team, dataset)
  balance.rebalance(edit state, round, version.upload.at)
  dataset.latest_version
}

pub fn withdraw(edit state: State, team: TeamKey, now: Moment) {
  claim if succeeds and (old state).is_valid() { state.is_valid() }

  _ = state.open_round(team.0)
  if not state.datasets.update(team, dataset => dataset.is_withdrawn = true) {
    fail error.not_found()
  }

  dropped.record_at_withdrawal(edit state, team, now)
  balance.rebalance(edit state, team.0, now)
}

data VersionView is Json {
  version: Int,
  notes: Text,
  format: Format,
  bytes: Int,
  sha256: Text,
  uploaded_at: Moment,
}

fn version_view(number: Int, version: Version) -> VersionView {
  uploads.Upload { file, format, at } = version.upload
  VersionView {
    version: number,
    notes: version.notes,
    format,
    bytes: file.blob.size,
    sha256: file.sha256,
    uploaded_at: at,
  }
}

fn upload(caller: SignedIn<Text>, round: Int, team: Str, form: multipart.Form) -> Response {
  viewer = access.viewer_for(caller)
  _ = viewer.team(database.state(), round, team)  // so that a stranger's file isn't written
  sent_notes = form.fields.get("notes") else fail error.bad_request("the form needs notes, as text")
  notes = error.check_field("notes", Notes.of(sent_notes), "must have at most 20,000 bytes")
  uploads.receive(caller, form, "data", (state, _, received) => {
    key = viewer.team(state, round, team)
    number = hand_in(edit state, key, Version { upload: received, notes })
    http.json_of(200, version_view(number, state.version((round, team, number))))
  })
}

fn delete(caller: SignedIn<Text>, request: Request, round: Int, team: Str) -> Response {
  database.write(request, caller, (state, tx) => {
    key = access.viewer_for(caller).team(state, round, team)
    lapses.catch_up(edit state, tx.now)
    withdraw(edit state, key, tx.now)
    http.empty(204)
  })
}

data DatasetView is Json { is_withdrawn: Bool, versions: List<VersionView> }

fn show(caller: SignedIn<Text>, request: Request, round: Int, team: Str) -> DatasetView {
  database.read(request, state => {
    key = access.viewer_for(caller).team(state, round, team)
    DatasetView {
      is_withdrawn: error.found(state.datasets.get(key)).is_withdrawn,
      versions: state.versions.all().under(key).map(row => version_view(row.key().2, row.value())),
    }
  })
}

fn download(
  caller: SignedIn<Text>,
  edit out: http.Stream,
  request: Request,
  round: Int,
  team: Str,
  number: Int,
) {
  version = database.read(request, state => {
    _ = access.viewer_for(caller).team(state, round, team)
    error.found(state.versions.get((round, team, number)))
  })

  version.upload.send_as("{team}-v{number}", request, edit out)
}
