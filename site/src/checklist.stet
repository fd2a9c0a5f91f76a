// The steps of the job. Every order can be given at any time, and the equipment refuses what's
// unsafe.
import icons { Icon }
import ./console
import ./current_plan
import ./model/job { Advice, DirectOrder, Step }
import ./model/progress
import ./report

pub view Checklist() {
  <p class="advice" role="status">{console.job.advice_in_words()}</p>
  <ol>
    <Item step={:cover} is_done={console.job.is_plan_advice_answered}>
      <button
        class="small"
        class.primary={console.advice is :plan | :replan | :renew_plan}
        disabled={console.equipment.crew.has_finished()}
        on.click={current_plan.suggest()}
      >
        "Suggest tilts"
      </button>
      <button
        class="small"
        disabled={console.job.undo_rows() is none}
        on.click={current_plan.undo()}
      >
        "Undo the last plan"
      </button>
      if progress.failed_antenna(console.equipment) is some(id) {
        <OrderButton order={:restart(id)} advice={:restart}>"Restart it"</OrderButton>
      }
    </Item>
    <Item
      step={:fade}
      is_done={console.equipment.is_tower_dead() or console.equipment.crew.has_finished()}
    >
      <OrderButton order={:fade_out} advice={:fade_out}>"Fade out"</OrderButton>
      <OrderButton order={:cut_power}>"Cut the power"</OrderButton>
    </Item>
    <Item step={:repair} is_done={console.equipment.crew.has_finished()}>
      <OrderButton order={:send_crew} advice={:send_crew}>"Send the crew up"</OrderButton>
      <OrderButton order={:recall_crew} is_disabled={not console.equipment.crew.is_sent_up}>
        "Call them down"
      </OrderButton>
    </Item>
    <Item step={:restore} is_done={console.advice == :close}>
      <OrderButton order={:fade_in} advice={:fade_in}>"Fade in"</OrderButton>
      <OrderButton order={:restore_tilts} advice={:restore_tilts}>"Restore the tilts"</OrderButton>
    </Item>
    <Item step={:close} is_done={false}>
      <button class="small" class.primary={console.advice == :close} on.click={report.close_job()}>
        "Close the job"
      </button>
    </Item>
  </ol>
}

view Item(step: Step, is_done: Bool, children: view()) {
  <li class.done={is_done} class.current={console.advice.step == step}>
    <span class="bullet">
      if is_done {
        <Icon name={icons.check}/> <span class="sr-only">"Done"</span>
      } else {
        "{Int(step) + 1}"
      }
    </span>
    <h3>{step.title}</h3>
    <div class="buttons">children()</div>
  </li>
}

// The button stands out while it's the one that's advised.
view OrderButton(
  order: DirectOrder,
  advice: Advice? = none,
  is_disabled: Bool = false,
  children: view(),
) {
  <button
    class="small"
    class.primary={advice == console.advice}
    disabled={is_disabled}
    on.click={console.give(order)}
  >
    children()
  </button>
}
