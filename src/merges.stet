// Whom each id stands for. Ids that were merged form a group, which names its kept person, so
// finding them takes two lookups however many merges lie between.
import server/store
import ./changes { Aliases }
import ./ids { FormId, HouseholdId, PersonId, Version }

// A group is named by one of its ids, which needn't be the kept one. Each of the others has a row.
data Member { group: PersonId }
data MemberIndexes { group: store.Index<PersonId> }

MemberIndexes is store.Indexes<PersonId, Member> {
  fn add_keys(edit self, _id: PersonId, member: Member) { @group.add(member.group) }
}

// An id that was never merged is a group of one, which has no row.
data Group { kept: PersonId, merged_at: Version }

pub type Merges {
  members: store.Table<PersonId, Member, store.InMemory, MemberIndexes> = store.Table(),
  groups: store.Table<PersonId, Group> = store.Table(),
}

pub Merges is store.Tables

pub fn Merges.new() -> Merges { Merges {} }

fn Merges.group_of(self, id: PersonId) -> PersonId { @members.get(id)?.group else id }

// The person whom an id stands for now, which is itself unless it's retired.
pub fn Merges.kept(self, id: PersonId) -> PersonId {
  group = @group_of(id)
  @groups.get(group)?.kept else group
}

pub fn Merges.is_retired(self, id: PersonId) -> Bool { @kept(id) != id }

// Whether each group's name and its kept id are both in that group.
pub spec fn Merges.is_valid(self) -> Bool {
  every id: PersonId {
    @group_of(@group_of(id)) == @group_of(id) and @group_of(@kept(id)) == @group_of(id)
  }
}

// Whether `aliases` has just those of `named` that are retired, each with its kept id.
pub spec fn Merges.are_aliases(self, named: [PersonId], aliases: Aliases) -> Bool {
  every id: PersonId {
    aliases.get(id) == if named.has(id) and @kept(id) != id { some(@kept(id)) } else { none }
  }
}

// The same for an edit of a form.
pub spec fn Merges.are_form_aliases(self, form: FormId, aliases: Aliases) -> Bool {
  every id: PersonId {
    aliases.get(id) == if form == id.form() and @kept(id) != id { some(@kept(id)) } else { none }
  }
}

pub fn Merges.aliases(self, named: [PersonId]) -> Aliases {
  claim @are_aliases(named, result)

  var aliases = Aliases()
  for id in named {
    if @is_retired(id) { aliases[id] = @kept(id) }
  }

  aliases
}

// The version of the latest merge into the person whom an id stands for, or 0 if there's none.
pub fn Merges.merged_at(self, id: PersonId) -> Version {
  @groups.get(@group_of(id))?.merged_at else 0
}

// The kept id, if this is the form of a retired one.
pub fn Merges.merged_into(self, form: FormId) -> PersonId? {
  claim every id: PersonId {
    if form == id.form() {
      result == if @kept(id) != id { some(@kept(id)) } else { none }
    }
  }

  claim every id: HouseholdId {
    if form == id.form() { result is none }
  }

  :person(id) = ids.subject(form) else return none
  if @is_retired(id) { @kept(id) } else { none }
}

// The form that holds this one's answers now.
pub fn Merges.kept_form(self, form: FormId) -> FormId {
  claim every id: PersonId {
    if form == id.form() { result == @kept(id).form() }
  }

  claim every id: HouseholdId {
    if form == id.form() { result == form }
  }

  @merged_into(form)?.form() else form
}

pub fn Merges.form_aliases(self, form: FormId) -> Aliases {
  claim @are_form_aliases(form, result)

  :person(id) = ids.subject(form) else return Aliases()
  @aliases([id])
}

// The base that an edit of this form is judged by. A base tells of the form that the device had
// pulled, and not of the answers that a merge has since put beside those. It then counts as 0.
pub fn Merges.trusted_base(self, form: FormId, base: Version) -> Version {
  claim every id: PersonId {
    if form == id.form() {
      result == if @kept(id) == id and base >= @merged_at(id) { base } else { 0 }
    }
  }

  claim every id: HouseholdId {
    if form == id.form() { result == base }
  }

  :person(id) = ids.subject(form) else return base
  if @is_retired(id) or base < @merged_at(id) { 0 } else { base }
}

// Whether each id that stood for either person now stands for `kept`, as of `version`, and every
// other id is as it was.
pub spec fn Merges.has_retired(
  self,
  before: Merges,
  retired: PersonId,
  kept: PersonId,
  version: Version,
) -> Bool {
  every id: PersonId {
    if before.kept(id) == retired or before.kept(id) == kept {
      @kept(id) == kept and @merged_at(id) == version
    } else {
      @kept(id) == before.kept(id) and @merged_at(id) == before.merged_at(id)
    }
  }
}

// Whether these are two people, each under their current id.
pub spec fn Merges.are_apart(self, first: PersonId, second: PersonId) -> Bool {
  first != second and not @is_retired(first) and not @is_retired(second)
}

pub fn Merges.retire(edit self, retired: PersonId, kept: PersonId, version: Version) {
  claim @kept(retired) == kept
  claim if (old self).is_valid() and (old self).are_apart(retired, kept) {
    @is_valid() and @has_retired(old self, retired, kept, version)
  }

  // The smaller group joins the larger, so an id is only rewritten when its group doubles.
  var from = @group_of(retired), into = @group_of(kept)
  if @members.count_by(it => it.group, from) > @members.count_by(it => it.group, into) {
    swap(edit from, edit into)
  }

  @regroup(from, into)
  @groups.remove(from)
  @groups.put(into, Group { kept, merged_at: version })
}

fn Merges.regroup(edit self, from: PersonId, into: PersonId) {
  claim identical(@groups, old @groups)
  claim every id: PersonId {
    was = (old self).group_of(id)
    @group_of(id) == if was == from or id == from { into } else { was }
  }

  moving = @members.all_with_key(it => it.group, from).keys()
  for done, id in moving {
    invariant every other: PersonId {
      @group_of(other) == if moving[..done].has(other) { into } else { (old self).group_of(other) }
    }

    @members.put(id, Member { group: into })
  }

  @members.put(from, Member { group: into })
}
