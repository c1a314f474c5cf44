// The edits that turn a fixed value into a setting, and back.

part of definition

// Steps are counted from 0.
pub type SettingError = no_fixed_value(step: Int, value: Text) | different_default(setting: Text)

SettingError is Shown {
  fn text(self) -> Text {
    match self {
      :no_fixed_value(step, value) => "step {step + 1} has no fixed value named {value}"
      :different_default(setting) => "the setting {setting} already has a different default"
    }
  }
}

// Has one of a step's fixed values refer to a setting, whose default is what that value was. The
// macro may have the setting already, but not with another default.
pub fn Macro.make_setting(edit self, position: Size, value: Str, setting: Str) fails SettingError {
  spec was = old self

  claim succeeds
    == (was.value_at(position, value) is some(:fixed(text))
      and (not was.settings.has(setting) or was.settings.get(setting) == text))
  claim if fails { identical(self, was) }
  claim if succeeds {
    every name: Text {
      @settings.get(name)
        == if name == setting { was.default_text(position, value) } else { was.settings.get(name) }
    }
  }

  claim if succeeds {
    every at: Int, name: Text {
      if at == position and name == value {
        @value_at(at, name) is some(:setting(found)) and found == setting
      } else {
        @value_at(at, name) == was.value_at(at, name)
      }
    }
  }

  claim @is_same_but_for_values(was)
  claim if was.is_well_wired() { @is_well_wired() and @has_same_default_texts(was) }

  step = @steps.get(position) else fail :no_fixed_value(position, value)
  some(:fixed(text)) = step.values.get(value) else fail :no_fixed_value(position, value)
  if @settings.get(setting) is some(default) and default != text {
    fail :different_default(setting)
  }

  @settings[setting] = text
  @steps[position].values[value] = :setting(setting)
}

// Fixes each value that refers to a setting at its default, and removes the setting. Returns
// whether there was one.
pub fn Macro.remove_setting(edit self, setting: Str) -> Bool {
  spec was = old self

  claim result == was.settings.has(setting)
  claim result or identical(self, was)
  claim every name: Text {
    if name == setting {
      not @settings.has(name)
    } else {
      @settings.get(name) == was.settings.get(name)
    }
  }

  claim every at: Int, name: Text {
    if result and was.value_at(at, name) is some(:setting(found)) and found == setting {
      @value_at(at, name) is some(:fixed(text)) and was.settings.get(setting) == text
    } else {
      @value_at(at, name) == was.value_at(at, name)
    }
  }

  claim @is_same_but_for_values(was)
  claim if was.is_well_wired() { @is_well_wired() and @has_same_default_texts(was) }

  default = @settings.get(setting) else return false
  for edit step in @steps { fix_references(edit step.values, setting, default) }
  @settings.retain((name, _) => name != setting)
  true
}

fn fix_references(edit values: Map<Text, Value>, setting: Str, text: Str) {
  claim every name: Text {
    if (old values).get(name) is some(:setting(found)) and found == setting {
      values.get(name) is some(:fixed(fixed)) and fixed == text
    } else {
      values.get(name) == (old values).get(name)
    }
  }

  for _, edit value in values {
    if value is :setting(name) and name == setting { value = :fixed(text) }
  }
}

spec fn Macro.value_at(self, step: Int, name: Str) -> Value? {
  (try @steps.get(step)).values.get(name)
}

// What a step's command or call gets for this value if the macro is given no settings.
spec fn Macro.default_text(self, step: Int, name: Str) -> Text? {
  match try @value_at(step, name) {
    :fixed(text) => text
    :setting(setting) => @settings.get(setting)
  }
}

spec fn Macro.has_same_default_texts(self, was: Macro<Action>) -> Bool {
  every step: Int, name: Text { @default_text(step, name) == was.default_text(step, name) }
}

spec fn Macro.is_same_but_for_values(self, was: Macro<Action>) -> Bool {
  identical(self, Macro { ..was, settings: @settings, steps: @steps })
    and @steps.size == was.steps.size
    and every at, step in @steps {
      identical(step, Step { ..was.steps[at], values: step.values })
    }
}
