// Draws manifests of random shapes, which may import any plug-in that the model has.

import random
import unload { Function, Manifest, Method, TypeSpec }
import ../helpers { numbered }
import ../model { Model }
import ./picking { pick, random_byte }

pub const method_names: List<Text> = ["render", "measure", "wrap", "print"]

// Mostly a few, sometimes none, and now and then many.
fn random_count(edit rng: random.Rng) -> Int {
  if rng.below(8) == 0 { rng.below(12) } else { rng.below(4) }
}

// Each version has a shape of its own. The same names come up in each, but at other positions.
pub fn random_manifest(model: Model, name: Str, version: Str, seed: Int) -> Manifest {
  var rng = random.new(seed), manifest = Manifest { name, version }
  while rng.below(3) == 0 and pick(model.plugins, random_byte(edit rng)) is some(imported) {
    manifest.imports.push(imported)
  }

  for function in numbered("function", random_count(edit rng)) {
    code = copy "{function} of {version}".bytes
    local_count = u32(random_count(edit rng))
    manifest.functions.push(Function { name: function, code, local_count })
  }

  rng.shuffle(edit manifest.functions)
  for type_name in numbered("type", random_count(edit rng)) {
    fields = numbered("field", random_count(edit rng))
    methods = method_names.filter_map(method => random_method(model, edit rng, method, manifest))
    var weak_fields = fields.filter(_ => rng.below(4) == 0)
    rng.shuffle(edit weak_fields)
    has_weak_extra_fields = rng.below(4) == 0
    manifest.types.push(TypeSpec {
      name: type_name,
      fields,
      methods,
      weak_fields,
      has_weak_extra_fields,
    })
  }

  manifest.globals = numbered("global", random_count(edit rng))
  manifest
}

// A type lacks some methods, and borrows some from its imports.
fn random_method(model: Model, edit rng: random.Rng, name: Str, manifest: Manifest) -> Method? {
  if rng.below(4) == 0 { return none }
  from = manifest.imports.get(rng.below(manifest.imports.size + 1))
  functions = if from is some(lender) {
    model.plugins[lender].functions.values()
  } else {
    manifest.functions
  }

  Method { name, function: (try rng.choice(functions)).name, from }
}
