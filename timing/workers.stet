// Tracks the host's workers, and who each is working for.

import ../core/terms { Scope, WorkerId }

pub type Workers { scopes: Map<WorkerId, Scope> = Map(), next_id: Size = 0 }

pub fn Workers.new() -> Workers { Workers {} }

pub fn Workers.is_empty(self) -> Bool { @scopes.is_empty() }

pub fn Workers.scope_of(self, id: WorkerId) -> read Scope? { @scopes.get(id) }

pub fn Workers.start(edit self, take scope: Scope) -> WorkerId {
  id = WorkerId(@next_id)
  @next_id += 1
  @scopes[id] = scope
  id
}

pub fn Workers.finish(edit self, id: WorkerId) { @scopes.swap_remove(id) }
