Tēnā koutou katoa. Nau mai, haere mai ki tēnei papakupu. Ko te reo te mauri o te mana Māori.
He taonga te reo nō ngā tūpuna, ā, me tiaki e tātou mō ngā uri whakatupu.

He aha te take o tēnei hui? Ko te take nui, ko te ako i ngā kupu hou. He maha ngā take i kōrerotia
e te iwi i runga i te marae. Kāore au i te mōhio ki te take i haere ai ia ki te tāone.
I noho ngā kaumātua ki roto i te wharenui, ā, i waiata ngā tamariki ki a rātou.

Kei te pēhea koe? Kei te pai ahau. Ko wai tō ingoa? Ko Mere tōku ingoa. Nō hea koe? Nō Rotorua ahau.
Ko Hēmi tōku matua, ko Ana tōku whaea. E toru ōku tuākana, kotahi taku teina. He nui tōku whānau.
Kei te kāinga a Hone rāua ko tana wahine. Kua hoki mai taku hoa i te kura.

I te ata ka oho te tama, ka horoi, ka kai i tana parāoa me te miraka. Kātahi ka hīkoi ia ki te awa
ki te hī ika. He mātao te wai, engari he mahana te rā. I kite ia i tētahi manu e rere ana i runga
ake i ngā rākau o te ngahere. He mā te one, he kikorangi te moana. Ka tō te rā, ka puta te marama me
ngā whetū ki te rangi. I te pō ka moe te katoa.

Kua mate te koroua, ā, kua tae mai ngā manuhiri ki te tangihanga. Ka karanga te kuia, ka tū ngā tāne
ki te whaikōrero. He mate kino tērā. Ka mutu ngā mihi, ka hongi te tangata whenua me te ope.
Whai muri i te karakia ka haere rātou ki te wharekai. Ka nui te aroha me te manaaki o te hapū.

Me whakarongo koe ki te kaiako. Me kōrero Māori tātou i ngā wā katoa. Tuhia te kupu ki tō pukapuka,
ā, pānuitia te rerenga. He aha te tikanga o tēnei kupu? E rua ngā whakamārama. Ki te kore koe e
mārama, pātai mai anō. Kaua e wareware ki te tohutō. He rerekē te whakahua i ētahi rohe.

I haere mai ngā waka i Hawaiki ki Aotearoa. Nā te rangatira i whakaingoa ngā maunga me ngā roto.
I hanga whare rātou, i whakatō kūmara hoki. Ko te whakapapa te mea e here ana i te tangata ki tōna
whenua. E ai ki ngā kōrero o mua, nā Tāne i wehe a Ranginui rāua ko Papatūānuku. Ka puta ko te ao
mārama. Nā Māui i hī ake te ika nui, arā, Te Ika-a-Māui.

He aha te mea nui o te ao? He tangata, he tangata, he tangata. Ehara taku toa i te toa takitahi,
engari he toa takitini. Nāu te rourou, nāku te rourou, ka ora ai te iwi. Whāia te iti kahurangi.
Kia kaha, kia māia, kia manawanui. Ahakoa he iti, he pounamu. Kia ora rawa atu, e hoa mā.

Kei te hiahia mātou ki te āwhina i ngā ākonga o te whare wānanga. Ka tīmata te mahi āpōpō, ā, ka oti
ā tērā tau. He uaua, heoi anō, ka taea. Homai te pene rā ki a au. Hoatu te kete ki tō tuahine.
Titiro ki te pae, ki ngā kapua, ki te ua e heke iho nei. Kei raro te kurī i te tēpu, kei waho te
ngeru. Nō reira, tēnā koutou, tēnā koutou, tēnā tātou katoa.
