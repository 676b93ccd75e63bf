// A dab of the color that she wants, by which a round or a study is chosen.
import ./rules/subject { Subject }

pub view Dab(subject: Subject) {
  <span class="dab" style.background-color="{subject.target()}"></span>
}
