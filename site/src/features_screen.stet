// A table of every feature's state on every plan.
import icons { Icon }
import extra/data_table
import ../../share/stage_change { StageChange }
import ../../src/account
import ../../src/features { ListedFeature }
import ../../src/plans
import ./badges { StageBadge }
import ./due_date { DueDate }
import ./feature_forms { NewFeatureDialog }
import ./layout { Heading, Shell }
import ./stage_dialog { StageDialog, starting_from }

view FeaturesScreen() at "/features" in Shell {
  live me = await Server.account.me()
  live listed = await Server.features.list()
  live all_plans = await Server.plans.list()
  live columns = [
    data_table.column("details.name", "Feature", cell_class: "wrap", also_shows: [
      "details.description",
    ]),
  ] + @all_plans.map(plan => data_table.column(plan.id, plan.details.name, has_data: false))
  live table = data_table.table(@listed, feature => feature.id, @columns)
  live may_change = @me.duties.has(:features)
  var is_adding = false
  var changing: StageChange? = none

  <Heading title="Features" about="What the product does today, on each plan. Engineers keep this.">
    if @may_change {
      <button class="primary" on.click={@is_adding = true}>
        <Icon name={icons.plus}/>"New feature"
      </button>
    }
  </Heading>
  if @all_plans.is_empty() {
    <p class="alert">
      "A feature has a state on each price plan, and an admin has yet to add those."
    </p>
  }
  <data_table.DataTable table={@table} label="Features" empty="There are no features yet.">
    view cell(feature, field) {
      if feature.plans.first_where(it => it.plan_id == field) is some(on_plan) {
        if @may_change {
          <button
            class="plain stage-button"
            aria-label="{feature.details.name} on {on_plan.plan_name}: {on_plan.stage.title}"
            on.click={@changing = starting_from(feature, on_plan)}
          >
            <StageBadge stage={on_plan.stage}/>
            <Icon name={icons.chevron_down}/>
          </button>
        } else {
          <StageBadge stage={on_plan.stage}/>
        }
        <DueDate announced={on_plan.announced}/>
      } else {
        <FeatureName feature={feature}/>
      }
    }
  </data_table.DataTable>
  if @changing is some(start)
      and @listed.first_where(it => it.id == start.feature_id) is some(feature) {
    <StageDialog feature={feature} start={start} on.close={@changing = none}/>
  }
  if @is_adding { <NewFeatureDialog on.close={@is_adding = false}/> }
}

view FeatureName(feature: ListedFeature) {
  <div class="titled">
    <a href="/features/{feature.id}">{feature.details.name}</a>
    <small>{feature.details.description}</small>
  </div>
}
