part of households

// The households that are vacant but aren't in `vacancies`, because an older server saved them.
pub fn Households.missing_vacancies(self) -> List<HouseholdId> {
  @households.all().keys().filter(id => @is_vacant(id) and not @vacancies.has(id))
}
