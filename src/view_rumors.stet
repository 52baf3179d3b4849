// The notebook's list of rumors, and the family tree of each.
part of view

fn rumors_tab(edit app: App) {
  listed = app.listed_rumors()
  if app.branch is some(branch) { return tree_page(edit app, listed[app.rumor].origin, branch) }

  picked = villager_picker(if app.rumor_filter is :about(villager) { villager } else { none })
  ui.label(
    reckoning.rumor_columns
      + if app.rumor_filter is :hers { " (only those that you told)" } else { "" },
    style: ink.heading,
  )
  app.rumor = ui.list("rumors", listed.size, app.rumor, at => {
    paragraph(reckoning.rumor_row(app.village.chronicle, listed[at]))
  })

  if picked is some(villager) { app.filter_rumors(:about(villager)) }
  if ui.is_pressed(:char('y')) { app.filter_rumors(:hers) }
  if not listed.is_empty() and ui.is_pressed(:enter) { app.branch = 0 }
}

fn tree_page(edit app: App, origin: rumors.Origin, branch: Size) {
  record = app.village.chronicle
  tree = rumors.family_tree(record, origin)
  paragraph(reckoning.origin_line(record, origin))
  selected =
    ui.list("tree", tree.size, branch, at => { paragraph(reckoning.branch_row(record, tree[at])) })

  ui.separator()
  ui.column(height: :fixed(4), () => {
    for line in reckoning.meeting(app.village, tree[selected].id) { paragraph(line) }
  })

  app.branch = if ui.is_pressed(:escape) { none } else { selected }
}
