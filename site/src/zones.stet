// The options for a field that picks a time zone.
import text_search
import widgets/combobox { Option }

pub fn matching(names: [Text], typed: Str) -> List<Option> {
  names.map(name => option(name)).filter(zone => text_search.contains(zone.label, typed))
}

pub fn option(name: Str) -> Option { Option { value: name, label: name.replace("_", " ") } }
