// Whom each id stands for. Ids that were merged form a group, which names its kept person, so
// finding them takes two lookups however many merges lie between.
import server/store
import ./changes { Aliases }
import ./ids { FormId, PersonId, Version }

// A group is named by one of its ids, which needn't be the kept one. Each of the others has a row.
data Member { group: PersonId }
data MemberIndexes { group: store.Index<PersonId> }

MemberIndexes is store.Indexes<PersonId, Member> {
  fn add_keys(edit self, _id: PersonId, member: Member) { @group.add(member.group) }
}

// An id that was never merged is a group of one, which has no row.
data Group { kept: PersonId, merged_at: Version }

pub type Merges {
  members: store.Table<PersonId, Member, store.InMemory, MemberIndexes> = store.Table(),
  groups: store.Table<PersonId, Group> = store.Table(),
}

pub Merges is store.Tables

pub fn Merges.new() -> Merges { Merges {} }

fn Merges.group_of(self, id: PersonId) -> PersonId { @members.get(id)?.group else id }

// The person whom an id stands for now, which is itself unless it's retired.
pub fn Merges.kept(self, id: PersonId) -> PersonId {
  group = @group_of(id)
  @groups.get(group)?.kept else group
}

pub fn Merges.is_retired(self, id: PersonId) -> Bool { @kept(id) != id }

// Those of `named` that are retired, each with its kept id.
pub fn Merges.aliases(self, named: [PersonId]) -> Aliases {
  var aliases = Aliases()
  for id in named {
    if @is_retired(id) { aliases[id] = @kept(id) }
  }

  aliases
}

// The version of the latest merge into the person whom an id stands for, or 0 if there's none.
pub fn Merges.merged_at(self, id: PersonId) -> Version {
  @groups.get(@group_of(id))?.merged_at else 0
}

// The kept id, if this is the form of a retired one.
pub fn Merges.merged_into(self, form: FormId) -> PersonId? {
  :person(id) = ids.subject(form) else return none
  if @is_retired(id) { @kept(id) } else { none }
}

// The form that holds this one's answers now.
pub fn Merges.kept_form(self, form: FormId) -> FormId { @merged_into(form)?.form() else form }

// The aliases of an edit that names this form.
pub fn Merges.form_aliases(self, form: FormId) -> Aliases {
  :person(id) = ids.subject(form) else return Aliases()
  @aliases([id])
}

// The base that an edit of this form is judged by. A base tells of the form that the device had
// pulled, and not of the answers that a merge has since put beside those. It then counts as 0.
pub fn Merges.trusted_base(self, form: FormId, base: Version) -> Version {
  :person(id) = ids.subject(form) else return base
  if @is_retired(id) or base < @merged_at(id) { 0 } else { base }
}

// From now on, each id that stood for `retired` stands for `kept`.
pub fn Merges.retire(edit self, retired: PersonId, kept: PersonId, version: Version) {
  // The smaller group joins the larger, so an id is only rewritten when its group doubles.
  var from = @group_of(retired), into = @group_of(kept)
  if @members.count_by(it => it.group, from) > @members.count_by(it => it.group, into) {
    swap(edit from, edit into)
  }

  for id in @members.all_with_key(it => it.group, from).keys() {
    @members.put(id, Member { group: into })
  }

  @members.put(from, Member { group: into })
  @groups.remove(from)
  @groups.put(into, Group { kept, merged_at: version })
}
