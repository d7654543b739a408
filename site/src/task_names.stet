// A task has the same letter and color on every screen.
import ../../share/letters { letter, TaskId }
import ../../src/tasks { TaskLabel }

pub view Letter(id: TaskId) {
  // Turning by the golden angle keeps neighboring letters' hues far apart.
  <span class="letter" style.--hue="{(215 + id * 137) % 360}">{letter(id)}</span>
}

pub view TaskName(task: TaskLabel) {
  <span class="task-name"><Letter id={task.id}/><span>{task.name}</span></span>
}
