import server/scenarios
import ./helpers/requests { book, close_round, make_offer, open_round, refusal, set_nights }
import ./helpers/scenes { guest_with, with_hotel }

with scenarios

test "the desk sees each chain, and the nights that blocked other offers" {
  with_hotel(desk => {
    ann = guest_with(desk, "ann", "deluxe", 10, 13)
    bo = guest_with(desk, "bo", "standard", 11, 14)
    cy = guest_with(desk, "cy", "standard", 12, 17)
    expect set_nights(desk, "suite", 15, 15, held: 1).status() == 200
    round = open_round(desk, 10, 19).text_at("id")
    expect make_offer(ann, "ann", "suite", "50").status() == 201
    expect make_offer(bo, "bo", "deluxe", "30").status() == 201
    expect make_offer(cy, "cy", "suite", "20").status() == 201
    path = "/desk/rounds/{round}"
    for report in ["chains", "offers", "blocked-nights"] {
      expect refusal(desk.get("{path}/{report}")) == "409 not_settled"
    }

    close_round(desk, round)
    expect desk.get(path).json_at("summary")
      == `{"offers":3,"upgrades":2,"total":240.00,"is_best":true}`
    chains = desk.get("{path}/chains")
    expect chains.int_at("chains.size") == 1 and chains.json_at("chains.0.total") == "240.00"
    expect chains.text_at("chains.0.moves.0.offer.booking") == "ann"
    expect chains.text_at("chains.0.moves.1.offer.booking") == "bo"
    expect chains.json_at("chains.0.moves.1.takes_room_of")
      == `[{"booking":"ann","nights":["2035-06-11","2035-06-12"]}]`

    expect desk.get("{path}/offers").json_at("offers.2.blocked_nights")
      == `["2035-06-12","2035-06-15"]`
    expect not cy.get("/offers").contains("blocked_nights")

    // The report has the rooms as they were at closing, whatever is booked later.
    expect book(desk, "late", "suite", 15, 16).status() == 201
    nights = desk.get("{path}/blocked-nights")
    expect nights.int_at("nights.size") == 2
    expect nights.json_at("nights.0")
      == `{"night":"2035-06-12","room_type":"suite","rooms":1,"held":0,"booked":1,"offers_blocked":1}`
    expect nights.json_at("nights.1")
      == `{"night":"2035-06-15","room_type":"suite","rooms":1,"held":1,"booked":0,"offers_blocked":1}`
  })
}

test "no night is said to block an offer whose guest won with a larger one" {
  with_hotel(desk => {
    ann = guest_with(desk, "ann", "standard", 10, 12)
    expect book(desk, "other", "deluxe", 10, 12).status() == 201
    round = open_round(desk, 10, 19).text_at("id")
    expect make_offer(ann, "ann", "suite", "50").status() == 201
    expect make_offer(ann, "ann", "deluxe", "30").status() == 201
    close_round(desk, round)
    expect desk.get("/desk/rounds/{round}/blocked-nights").json_at("nights") == "[]"
  })
}
