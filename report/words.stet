// The words for each step of a holding path.

part of unload

// Each text leaves its sentence open, for the next step's text to go on with.
fn Graph.describe(self, holder: Node, link: Link) -> Text {
  match holder {
    :pin(number) => "the pin \"{@pins.at(number).label}\" holds"
    :call(number) => {
      function = @calls.at(number).function
      name = @plugins.at(function.plugin.key.number).functions[function.position].name
      match link {
        :running => "a call of {name} is running in"
        :local(position) =>
          "local {position} of a call of {name} in {@title(function.plugin)} holds"
        else => "a call of {name} in {@title(function.plugin)} is running on"
      }
    }
    :object(number) => {
      object_type = @types.at(@objects.type_at(number))
      subject = "an object of type {object_type.name}"
      if link is :entry(id) {
        table = @tables.at(id.key.number).label
        return "{subject} from {@title(object_type.plugin)}, whose entry in the table \"{table}\" holds"
      }

      :field(position) = link else return "{subject}, which keeps"
      field = if position < object_type.field_names.size {
        object_type.field_names[position]
      } else {
        "{position}"
      }

      "{subject} from {@title(object_type.plugin)}, whose field {field} holds"
    }
    :object_type(number) => "the type {@types.at(number).name}, which belongs to"
    :plugin(number) => {
      plugin = @plugins.at(number)
      action = match link {
        :global(position) => "whose global {plugin.global_names[position]} holds"
        :entry(id) => "whose table \"{@tables.at(id.key.number).label}\" holds"
        else => "which imports"
      }

      clause = "{plugin.name} {plugin.version}, {action}"
      if plugin.is_retired { clause } else { "the runtime keeps the current {clause}" }
    }
  }
}

fn Graph.title(self, id: PluginId) -> Text {
  plugin = @plugins.at(id.key.number)
  "{plugin.name} {plugin.version}"
}
