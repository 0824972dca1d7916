// The forms that add to a plan and change it. All that the designer types is checked here.
import unicode
import ./plan { Count, Place, Plan, Story, Title, Volume }

pub type Subject = new_story(Place) | story(Place) | new_volume(Size) | volume(Size)

pub table Field | label: Str {
  title         | "Title"
  pages         | "Pages"
}

pub data Entry { field: Field, text: Text = "" }
pub data Form { subject: Subject, heading: Text, entries: List<Entry>, mistake: Mistake? = none }
pub data Mistake { field: Field, message: Text }

pub fn Form.new(subject: Subject, plan: Plan) -> Form {
  (heading, entries): (Str, List<Entry>) = match subject {
    :new_story(_) => ("Add a story", [Entry { field: :title }, Entry { field: :pages }])
    :story(place) => {
      story = plan.volumes[place.volume].stories[place.row]
      ("Edit the story", [entry(:title, story.title), entry(:pages, "{story.pages}")])
    }
    :new_volume(_) => ("Add a volume", [Entry { field: :title }])
    :volume(index) => ("Retitle the volume", [entry(:title, plan.volumes[index].title)])
  }

  Form { subject, heading, entries }
}

fn entry(field: Field, text: Str) -> Entry { Entry { field, text } }

// Returns the plan as the form would leave it, or fails with the first mistake.
pub fn Form.applied_to(self, take plan: Plan) -> Plan {
  match @subject {
    :new_story(place) => plan.volumes[place.volume].stories.insert(place.row, @story())
    :story(place) => plan.volumes[place.volume].stories[place.row] = @story()
    :new_volume(index) => plan.volumes.insert(index, Volume { title: @title(:title) })
    :volume(index) => plan.volumes[index].title = @title(:title)
  }

  plan
}

fn Form.story(self) -> Story { Story { title: @title(:title), pages: @count(:pages) } }

fn Form.typed(self, field: Field) -> Str {
  found = @entries.first_where(each => each.field == field) else panic("the form has no {field}")
  unicode.trim(found.text)
}

fn must_be(field: Field, what: Str) -> Mistake {
  Mistake { field, message: "{field.label} must be {what}." }
}

fn Form.title(self, field: Field) -> Title {
  Title.of(Text(@typed(field))) else fail must_be(field, "one line of text, and not blank")
}

fn Form.count(self, field: Field) -> Count {
  if @typed(field).to_int() is some(number) and Count.of(number) is some(count) { return count }
  fail must_be(field, "a whole number from 1 to 1000000")
}
