// The words for each step of a holding path.

part of unload

// Each text leaves its sentence open, for the next step's text to go on with.
fn Graph.describe(self, holder: Node, link: Link) -> Text {
  match holder {
    :pin(number) => "the pin \"{@pins.at(number).label}\" holds"
    :call(number) => @describe_call(@calls.at(number), link)
    :object(number) => @describe_object(@types.at(@objects.type_at(number)), link)
    :object_type(number) => "the type {@types.at(number).name}, which belongs to"
    :plugin(number) => @describe_plugin(@plugins.at(number), link)
  }
}

fn Graph.describe_call(self, call: Call, link: Link) -> Text {
  plugin = @plugins.at(call.function.plugin.key.number)
  name = plugin.functions[call.function.position].name
  match link {
    :running => "a call of {name} is running in"
    :local(position) => "local {position} of a call of {name} in {plugin.title()} holds"
    else => "a call of {name} in {plugin.title()} is running on"
  }
}

fn Graph.describe_object(self, object_type: Type, link: Link) -> Text {
  plugin = @plugins.at(object_type.plugin.key.number)
  subject = "an object of type {object_type.name}"
  match link {
    :field(position) =>
      "{subject} from {plugin.title()}, whose field {object_type.field_name(position)} holds"
    :entry(id) =>
      "{subject} from {plugin.title()}, whose entry in the table \"{@table_label(id)}\" holds"
    else => "{subject}, which keeps"
  }
}

fn Graph.describe_plugin(self, plugin: Plugin, link: Link) -> Text {
  title = plugin.title()
  subject = if plugin.is_retired { title } else { "the runtime keeps the current {title}" }
  match link {
    :global(position) => "{subject}, whose global {plugin.global_names[position]} holds"
    :entry(id) => "{subject}, whose table \"{@table_label(id)}\" holds"
    else => "{subject}, which imports"
  }
}

// An extra field has no name, so it goes by its position.
fn Type.field_name(self, position: Int) -> Text { @field_names.get(position) else "{position}" }

fn Graph.table_label(self, id: TableId) -> Str { @tables.at(id.key.number).label }
