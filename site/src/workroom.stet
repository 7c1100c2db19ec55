// The open project, which is saved in the browser. Other files read it here, and change it only
// through the functions here.
import storage
import ./rules/project { Project }
import ./rules/purchase

const first_project = project.womens_chorus()

live store = storage.slot("project", first_project)

pub live current: Project = @store.value
pub live layout = @current.layout
pub live cloth = @layout.cloth
pub live pattern = @layout.pattern
pub live units = @current.units
pub live order = purchase.purchase(@layout, @current.costumes, @units)
