// What other programs may do to a design's files in a scene.
import file_details
import io
import server/scenarios { write_file }
import ./design_json
import ./helpers { sketch }

const rescue_names: List<Text> = List.filled_by(20, index => {
  if index == 0 { "run.json.rescued" } else { "run.json.rescued-{index + 1}" }
})

const design_names: List<Text> = [Text("run.json")] + rescue_names

// Something else may write, lock or delete the design's file (0), or one of the first rescue files.
pub type Target = Int where 0 <= it <= 3

pub type Meddling =
  | write(Target)
  | write_protect
  | delete(Target)
  | delete_history(Target)
  | put_folder(Target)

// `theirs` has what something else has left in each file, which is different in each round.
pub fn meddle(meddling: Meddling, round: Size, edit theirs: Map<Text, Text>) {
  match meddling {
    :write(target) => {
      (name, contents) = (design_names[target], design_json.encode(sketch([(0, round + 1, 0)])))
      if io.stat("./{name}")?.kind == :folder { io.remove("./{name}") }
      write_file(name, contents)
      theirs[name] = contents
    }
    :write_protect => if io.exists("run.json") { file_details.chmod("run.json", 0o444) }
    :delete(target) => {
      _ = theirs.swap_remove(design_names[target])
      io.remove("./{design_names[target]}")
    }
    :delete_history(target) => io.remove("./{design_names[target]}.history")
    :put_folder(target) => {
      meddle(:delete(target), round, edit theirs)
      io.make_folders("./{design_names[target]}")
    }
  }
}

pub fn rescue_named_in(text: Str) -> Text? { rescue_names.last_where(name => text.contains(name)) }
