// The list from which a contest's or a measure's area is chosen.
import editing { Draft }
import ../../src/districts { ShownDistrict }

pub view AreaField(label: Str, edit district_id: Draft<Text?>, districts: List<ShownDistrict>) {
  <label>
    {label}
    <select value={edit @district_id}>
      <option value="">"Every precinct"</option>
      for district in districts {
        <option value={district.id}>{district.details.name}</option>
      }
    </select>
  </label>
}
