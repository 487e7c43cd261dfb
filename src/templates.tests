// A helper for tests that try some statements in many surroundings.

// Puts `inner` where the first template says INNER, and then that in the second, and so on. DEPTH
// becomes the template's index, so that nested ones can have different names.
pub fn nested(inner: Str, templates: [Str]) -> Text {
  var source: Text = inner
  for depth, template in templates {
    source = template.replace("DEPTH", "{depth}").replace("INNER", source)
  }

  source
}

expect nested("x", ["aDEPTH(INNER)", "bDEPTH(INNER INNER)"]) == "b1(a0(x) a0(x))"
