import ./atlas { all_countries }
import ./wrapping { all_wrappers }

test "each constant stands for the country or the wrapper of that name" {
  countries = [ambry, bobbin, cruet, doily, etui, fussmark, grommet, kerfuffle, tizzy, wimple]
  expect countries == all_countries
  expect countries.map(country => legend.country_name(country)).join(" ")
    == "Ambry Bobbin Cruet Doily Etui Fussmark Grommet Kerfuffle Tizzy Wimple"

  wrappers = [oilcloth, burlap, paper, felt]
  expect wrappers == all_wrappers
  expect wrappers.map(wrapper => legend.wrapper_name(wrapper)).join(" ")
    == "oilcloth burlap paper felt"
}

test "the countries are in the order of the alphabet" { expect legend.countries.is_sorted() }
