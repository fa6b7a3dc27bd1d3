// The ways that a command can refuse or fail, and what the user is told of each.
import ./grids { RunName, VariableName }

pub type Problem =
  | not_ingested(RunName)
  | unfinished(RunName)
  | already_published(RunName)
  | unknown(RunName)
  | reserved(RunName)
  | removed(RunName)
  | linked_folder(RunName)
  | shares_folder(RunName, RunName)
  | would_overwrite(RunName, RunName)
  | no_whole_run(latest: RunName)
  | not_published(RunName)
  | nothing_published
  | no_such_variable(RunName, VariableName)
  | damaged_chunk(RunName, Int)
  | damaged_manifest(RunName)
  | damaged_catalog
  | missing_catalog
  | damaged_ledger
  | records_disagree
  | records_lost

pub Problem is Shown {
  fn text(self) -> LogLine {
    match self {
      :not_ingested(run) => "run {run} hasn't been ingested"
      :unfinished(run) => "run {run} is incomplete: ingest it again"
      :already_published(run) =>
        "run {run} is already published, from other input or with another --tile"
      :unknown(run) => "no run is named {run}"
      :reserved(run) =>
        "run {run} was removed, but had been published from other input or with another --tile"
      :removed(run) => "run {run} was removed"
      :linked_folder(run) => "run {run} can't be ingested, since its folder in the store is a link"
      :shares_folder(run, other) =>
        "run {run} can't be removed, since run {other} is read through a link to its folder"
      :would_overwrite(run, other) =>
        "run {run} can't be ingested, since run {other} is read through a link to its folder"
      :no_whole_run(latest) =>
        "no run that this prune would keep is whole: ingest run {latest} again, or remove it"
      :not_published(run) => "no published run is named {run}"
      :nothing_published => "no run has been published"
      :no_such_variable(run, name) => "run {run} has no variable {name}"
      :damaged_chunk(run, number) =>
        "chunk {number} of run {run} is missing or damaged: ingest the run again"
      :damaged_manifest(run) =>
        "the manifest of run {run} is missing or damaged: ingest the run again"
      :damaged_catalog => "the catalog is damaged: run recover"
      :missing_catalog => "the catalog is missing: run recover"
      :damaged_ledger => "the ledger is damaged: run recover"
      :records_disagree =>
        "the catalog and the ledger disagree: remove the one that's wrong, and run recover"
      :records_lost =>
        "no intact catalog or ledger: restore one, or remove both and republish the runs in order"
    }
  }
}
