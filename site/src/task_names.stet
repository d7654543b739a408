// A task has the same letter and color on every screen.
import ../../share/letters { letter, TaskId }
import ../../src/tasks { TaskLabel }

// Turning by the golden angle keeps neighboring letters' hues far apart.
fn hue(id: TaskId) -> Int { (215 + id * 137) % 360 }

pub view Letter(id: TaskId) {
  <span class="letter" style.--hue="{hue(id)}">{letter(id)}</span>
}

pub view TaskName(task: TaskLabel) {
  <span class="task-name"><Letter id={task.id}/><span>{task.name}</span></span>
}

// A task in an order. It's marked if the suggested swap would move it.
pub view TaskTile(task: TaskLabel, is_marked: Bool) {
  <span class="tile" class.is-marked={is_marked} style.--hue="{hue(task.id)}">
    <Letter id={task.id}/>
    <span>{task.name}</span>
  </span>
}
