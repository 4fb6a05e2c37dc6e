// The reasons for refusing an edit, a confirmation or a saved tree.

import ./item { Id }

// Why a change doesn't fit the tree.
pub type Refusal =
  | no_such_item(Id)
  | no_such_file(Id)
  | no_such_folder(Id)
  | id_in_use(Id)
  | invalid_name(Text)
  | name_taken(name: Text, holder: Id)
  | inside_itself(Id)

Refusal is Shown {
  fn text(self) -> Text {
    match self {
      :no_such_item(id) => "there's no item {id} in the synced folder"
      :no_such_file(id) => "there's no file {id}"
      :no_such_folder(id) => "there's no folder {id}"
      :id_in_use(id) => "the id {id} is already in use"
      :invalid_name(name) => "\"{name}\" can't be the name of a file or a folder"
      :name_taken(name, holder) => "item {holder} already has the name \"{name}\""
      :inside_itself(id) => "folder {id} would be inside itself"
    }
  }
}
