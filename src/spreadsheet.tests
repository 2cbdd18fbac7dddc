import server/scenarios { anonymous }
import ./main { play }
import ./museum { open_museum }

// The ' keeps a spreadsheet from taking an object number for a date or a sum.
test "staff can download every work's release years, and visitors can't" with scenarios {
  play(() => {
    expect open_museum().olga.get("/release-years.csv").body.lines()[1..] == [
      `"'SK-7","Almanac","Lena Vos, Bram Smit","2028","2031","In copyright"`,
      `"'SK-3","Dunes","Lena Vos","2011","2031","Possibly free"`,
      `"'SK-6","Ferry","Bram Smit","2028","2028","In copyright"`,
      `"'SK-4","Harbor","Piet Mondriaan, Lena Vos","2015","2031","Possibly free"`,
      `"'SK-1","Red Mill","Piet Mondriaan","2015","2015","Free"`,
      `"'SK-5","Skaters","Joost Kuiper","","","Possibly free"`,
      `"'SK-8","Station","Lena Vos, Wim Brands","2029","2046","In copyright"`,
      `"'SK-2","Tulips","Anna Roos","2027","2027","Free"`,
    ]
    expect anonymous().get("/release-years.csv").status() == 401
  })
}
