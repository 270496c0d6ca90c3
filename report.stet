// A collection's report and the other public types in it, with their printed and JSON forms.

part of unload

// What one collection did. It has its own copy of all that it mentions, so it still describes that
// moment after the runtime has changed.
pub type Report {
  pub readonly unloaded: List<Version>,
  // The retired versions that are still loaded. Each has a holding path.
  pub readonly lingering: List<Version>,
  pub readonly freed_objects: Size,
  // How many weak fields were emptied in the objects that remain.
  pub readonly emptied_fields: Int,
  // How many entries were removed from the tables that remain.
  pub readonly removed_entries: Int,
  // How many cached targets were cleared from the call sites that remain.
  pub readonly cleared_targets: Int,
  paths: Paths,
}

// One reference on a holding path. It leads to the next step's holder, and the last step's leads
// to the lingering version. The text says so in words.
pub data Step { holder: Holder, link: Link, text: Text }

pub type Holder =
  | pin(PinId)
  | call(CallId)
  | object(ObjectId)
  | object_type(TypeId)
  | plugin(PluginId)

pub type Link =
  | pinned          // from a pin to its object
  | running         // from a call to its code's plug-in
  | receiver        // from a call to an object
  | local(Int)      // from a call to an object
  | field(Int)      // from an object to an object
  | instance_of     // from an object to its type
  | defined_by      // from a type to its plug-in
  | global(Int)     // from a plug-in to an object
  | imports         // from a plug-in to a plug-in
  | entry(TableId)  // from a key, or its table's plug-in, to the value

// A TableId can't be printed, so Link needs wording of its own. It's a LogLine because a log would
// put a Text such as `field(0)` in quotes.
Link is Shown {
  fn text(self) -> LogLine {
    match self {
      :pinned => "pinned"
      :running => "running"
      :receiver => "receiver"
      :local(position) => "local({position})"
      :field(position) => "field({position})"
      :instance_of => "instance_of"
      :defined_by => "defined_by"
      :global(position) => "global({position})"
      :imports => "imports"
      :entry(_) => "entry"
    }
  }
}

// A link as JSON and other formats have it. An entry's leaves out its table, so that no id can be
// made by reading one. It's public so that a host's record can have a link in any format.
pub type WrittenLink =
  | pinned
  | running
  | receiver
  | local(Int)
  | field(Int)
  | instance_of
  | defined_by
  | global(Int)
  | imports
  | entry

pub WrittenLink is Json

pub Link is StandIn {
  rejection = "can't be an entry's link, since that names no table"

  fn stand_in(self) -> WrittenLink {
    match self {
      :pinned => :pinned
      :running => :running
      :receiver => :receiver
      :local(position) => :local(position)
      :field(position) => :field(position)
      :instance_of => :instance_of
      :defined_by => :defined_by
      :global(position) => :global(position)
      :imports => :imports
      :entry(_) => :entry
    }
  }

  fn from_stand_in(take written: WrittenLink) -> Link? {
    match written {
      :pinned => :pinned
      :running => :running
      :receiver => :receiver
      :local(position) => :local(position)
      :field(position) => :field(position)
      :instance_of => :instance_of
      :defined_by => :defined_by
      :global(position) => :global(position)
      :imports => :imports
      :entry => none
    }
  }
}
