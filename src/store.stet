// Knows where a store's files are, and is the only module that reads or writes them.
//
//     catalog              the Catalog. Replacing this file is what shows a run to readers
//     ledger               the same, but saved first. It's what protects a published run
//     runs/NAME/chunks/N   the values of chunk N
//     runs/NAME/manifest   the run's Manifest, which is saved after all of its chunks
//     runs/NAME/.new       an empty file, while an ingest fills a new folder that a link leads to
//     removing/NAME        an empty file, which marks a run whose files a removal has yet to delete
part store/records, store/contents, store/folders, store/locks
part store/links, store/clearing, store/deletion

import file_details
import io
import json
import system
import unix { FileInfo }
import ./catalog { Catalog, Entry }
import ./chunks { Manifest, checksum }
import ./grids { RunName }
import ./problems { Problem }
import ./sealed

pub type Store { folder: Path }

// A run's folder, which needn't exist yet.
pub type Run { pub readonly name: RunName, folder: Path }

pub fn Store.new(folder: Path) -> Store { Store { folder } }

pub fn Store.run(self, name: RunName) -> Run { Run { name, folder: "{@folder}/runs/{name}" } }

fn Store.catalog_path(self) -> Path { "{@folder}/catalog" }
fn Store.ledger_path(self) -> Path { "{@folder}/ledger" }
fn Store.runs_folder(self) -> Path { "{@folder}/runs" }
fn Store.removing_folder(self) -> Path { "{@folder}/removing" }
fn Store.removing_mark_path(self, name: RunName) -> Path { "{@folder}/removing/{name}" }
fn Run.lock_path(self) -> Path { "{@folder}/" }
fn Run.hold_path(self) -> Path { "{@folder}/chunks/" }
fn Run.chunks_folder(self) -> Path { "{@folder}/chunks" }
fn Run.chunk_path(self, number: Int) -> Path { "{@folder}/chunks/{number}" }
fn Run.copy_path(self) -> Path { "{@folder}/chunks/.copy" }
fn Run.manifest_path(self) -> Path { "{@folder}/manifest" }
fn Run.new_folder_mark_path(self) -> Path { "{@folder}/.new" }

fn read_if_there(path: Path) -> List<u8>? {
  io.read(path) catch io.Error { reason: :missing, .. } { none }
}

fn run_names_in(folder: Path) -> List<RunName> {
  names = io.list_names(folder) catch io.Error { reason: :missing, .. } { return [] }
  names.filter_map(name => RunName.of(name))
}

fn Run.is_link(self) -> Bool { io.stat_no_follow(@folder)?.kind == :link }

// Returns none if `follow` meets a link that dangles, loops, leaves its folder or leads to a file.
fn unless_dead_end<T>(follow: fn() -> T? fails io.Error) -> T? {
  follow() catch io.Error { reason: :missing | :invalid | :denied | :not_folder, .. } { none }
}
