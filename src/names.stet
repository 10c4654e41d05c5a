// Follows dotted names through imports and aliases, and classes through their bases.
import ./facts { Definition, Dotted, Facts, Kind, Module }
import ./links { Links }

// A global of one module. It needn't be defined there, since an edit may add or remove it.
pub data Name { module: Text, name: Text }

pub fn Name.text(self) -> Text { "{@module}.{@name}" }

// `rest` is the attributes that are then looked up on the global's value.
pub type End = global(name: Name, rest: List<Text>) | module(Text) | library

// `passed` has every global on the way. There are several ends if a name has several bindings.
pub data Resolution { passed: List<Name> = [], ends: List<End> = [] }

pub type Names {
  pub readonly definitions: Map<Name, List<Definition>>,
  modules: Set<Text>,  // with the packages above them
  bases: Links<Name>,
  subclasses: Links<Name>,
}

// For a.b.c, these are a, a.b and a.b.c.
pub fn with_packages(module: Str) -> List<Text> {
  parts = module.split('.').list()
  List.filled_by(parts.size, last => parts[..last + 1].join("."))
}

// The names of these modules, and of the packages above them.
pub fn importable(modules: [Module]) -> Set<Text> {
  Set.of(modules.flat_map(module => with_packages(module.name)))
}

pub fn Names.new(facts: Facts) -> Names {
  var names = Names {
    definitions: Map(),
    modules: importable(facts.modules),
    bases: Links(),
    subclasses: Links(),
  }

  for definition in facts.definitions {
    names.definitions.get_or_insert(name_of(definition), []).push(definition)
  }

  for definition in facts.definitions {
    if definition.kind is not :class { continue }
    for end in definition.dotted.flat_map(base => names.resolve(base).ends) {
      :global(base, _) = end else continue
      names.bases.add(name_of(definition), base)
      names.subclasses.add(base, name_of(definition))
    }
  }

  names
}

pub fn name_of(definition: Definition) -> Name {
  Name { module: definition.module, name: definition.name }
}

pub fn Names.bindings(self, name: Name) -> [Definition] {
  if @definitions.get(name) is some(found) { found } else { [] }
}

pub fn Names.is_a(self, name: Name, kind: Kind) -> Bool {
  @bindings(name).any(definition => definition.kind == kind)
}

pub fn Names.fields(self, class: Name) -> List<Text> {
  @bindings(class).flat_map(definition => definition.fields)
}

// The class itself comes first.
pub fn Names.ancestors(self, class: Name) -> List<Name> { @bases.spread([class]).keys() }

pub fn Names.descendants(self, class: Name) -> List<Name> { @subclasses.spread([class]).keys() }

// The classes whose methods an instance of this one, or of any subclass, may have.
pub fn Names.family(self, class: Name) -> List<Name> { @bases.spread(@descendants(class)).keys() }

pub fn Names.resolve(self, dotted: Dotted) -> Resolution {
  var trail = Trail {}
  ends = @follow(dotted, [], edit trail)
  Resolution { passed: trail.passed, ends }
}

// The globals that have been passed, and where those that have been followed to the end lead.
data Trail { passed: List<Name> = [], ends: Map<Name, List<End>> = Map() }

// `aliases` are those that are being followed, which a cycle of imports may lead back to.
fn Names.follow(self, dotted: Dotted, aliases: [Name], edit trail: Trail) -> List<End> {
  if not @modules.has(dotted.module) { return [:library] }

  var ends: List<End> = [:module(dotted.module)]
  for at, attribute in dotted.attributes {
    // In a cycle, a global's ends are only complete along with those of the one that led to it.
    if at > 0 { trail.ends.clear() }

    var next = List<End>()
    for end in ends {
      found = match end {
        :module(module) => @look_up(Name { module, name: attribute }, aliases, edit trail)
        :global(name, rest) => [End.global(name, rest + [attribute])]
        :library => [End.library]
      }

      for each in found { next.push_unique(each) }
    }

    ends = next
  }

  ends
}

fn Names.look_up(self, name: Name, aliases: [Name], edit trail: Trail) -> List<End> {
  if trail.ends.get(name) is some(known) { return known }

  trail.passed.push_unique(name)
  var ends = List<End>()
  for definition in @bindings(name) {
    if definition.kind is not :alias {
      ends.push_unique(:global(name, []))
    } else if not aliases.has(name) {
      for target in definition.dotted {
        for end in @follow(target, aliases + [name], edit trail) { ends.push_unique(end) }
      }
    }
  }

  if ends.is_empty() {
    ends.push(if @modules.has(name.text()) { :module(name.text()) } else { :global(name, []) })
  }

  trail.ends[name] = ends
  ends
}
