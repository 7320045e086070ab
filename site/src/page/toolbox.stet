// The buttons that choose a tool, undo a change or start again from another design.
import icons { Drawing, Icon }
import widgets/menus
import ../rules/blueprints { Blueprint }
import ./board
import ./shelf
import ./tools { Tool }

table icon_for(tool: Tool) -> Drawing {
  :look     => icons.mouse_pointer_2
  :local    => icons.arrow_up_down
  :express  => icons.chevrons_up
  :lobby    => icons.users
  :stops    => icons.list_checks
  :demolish => icons.eraser
}

pub view Toolbox(children: view()) {
  <section class="toolbox" aria-label="Tools">
    <div class="strip tools">
      for tool in Tool.all {
        <button aria-pressed={board.tool == tool} on.click={board.pick_up(tool)}>
          <Icon name={icon_for(tool)}/>
          {tool.title}
        </button>
      }
    </div>
    <p class="hint">{board.tool.hint}</p>
    <div class="strip commands">
      <button
        aria-label="Undo"
        data-tip="Undo"
        disabled={not board.history.can_undo()}
        on.click={board.step_back()}
      >
        <Icon name={icons.undo_2}/>
      </button>
      <button
        aria-label="Redo"
        data-tip="Redo"
        disabled={not board.history.can_redo()}
        on.click={board.step_forward()}
      >
        <Icon name={icons.redo_2}/>
      </button>
      <Blueprints/>
      children()
    </div>
  </section>
}

view Blueprints() {
  <menus.Menu class="worded" popup_class="blueprints">
    view label() { "Blueprints" }
    for blueprint in Blueprint.all {
      <Choice
        title={blueprint.title}
        summary={blueprint.summary}
        on.pick={board.start_from(blueprint.layout())}
      />
    }
    for design in shelf.kept.all {
      <Choice
        title={design.name}
        summary="{design.layout.banks.size.with_noun("bank", "banks")}, and {design.layout.desk_count().with_commas()} desks left."
        on.pick={board.start_from(design.layout)}
      />
    }
  </menus.Menu>
}

view Choice(title: Str, summary: Str, on.pick) {
  <menus.MenuItem aria-label={title} on.click={on.pick()}>
    <span>{title}<small>{summary}</small></span>
  </menus.MenuItem>
}
