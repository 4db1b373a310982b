import icons { Icon }
import ../rules/steps { Step }

pub view StepIcon(step: Step) {
  match step {
    :check(_) => <Icon name={icons.eye}/>
    :act(:drive(_, _)) => <Icon name={icons.navigation}/>
    :act(:chore(_, _)) => <Icon name={icons.timer}/>
    :branch(branch) => match branch.flow {
      :sequence => <Icon name={icons.list_ordered}/>
      :fallback => <Icon name={icons.split}/>
      :retry => <Icon name={icons.repeat}/>
    }
  }
}
