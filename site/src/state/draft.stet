// The plan that's on the desk. It's kept in the browser after every change.
import storage
import ../rules/accounts { forecast }
import ../rules/examples
import ../rules/fishing { no_fall }
import ../rules/nation { Year }
import ../rules/plan { Choice }
import ../rules/projects { Project }

live store = storage.slot("draft", examples.ministers_draft())

pub live plan = @store.value
pub live years = forecast(@plan, no_fall)

pub fn choose(year: Year, choice: Choice) { @store.change(it => it.choose(year, choice)) }

pub fn cancel(project: Project) { @store.change(it => it.cancel(project)) }
