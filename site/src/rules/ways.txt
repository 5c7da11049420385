oWo]oRjNokooookgooo9OoooWooon^oWoogo_=IcmQoooNUoooW=ooooOmeOoGookooooMmoGoooo_kooom_oOoooko1moooo2ko
kQooooMoooES1;oooomoWo[_o2ooRooomgoQmoooooooEloooooAQ;ockeooIOoooo3MmomHo5o?WooooOcoo_ooKSg[O3kooooo
onoo7[OooooI1om1o?o2o[EMo_[moYoo3omgmOUO1oK_ooo_Voo0Pooo?o]eo3okooooooooooOogQ0m_Qo9kokoo_ooQooOcQoo
co1oonRlRMomooom2oo>c3ogoMoOW_OoWmoocoocWggn]oooooooodoomoo_oOomoooeoUoo3om51[goMooegOooooM_oj_Cooko
omonOoocOm^ooooooOCMOoeo=o8o]l_`7oUooEMQCmoomiogoOmoYogOoo[_okMO?koo_moooUoogemooooO]om_Gn_ookSgQWlM
oOoooo0moo_o0oooTo_VoWo_QQoomog3oooogoooUoooG0ogooikoVomOoMoog]c_oigoooomoInoomoooMOSgoSoHoS3oVCoomo
PoSMkoolMiooSoioogmoomkooi5k_ookoiooFK_g5mo[oooOoSoOoomo9okooooo7oV7onkooGE_oOgooko?nooOooo1oo_IOmoo
go9ooo]o_o?oka]oomoonmokKnomWo3mo3QOoo9o5_kkm[moooo7ocGkg[Mkn_M9=1mo[o2WkooWooW75Roooog0oOo]oo[7oOkm
Wooooooo3oOioooO_o9ooOmocOkooo5SgSoo[oolo3Wko[oooYogooomo_OoookYoooooomnno1omoV?j_nQoF[goonf_oco7ooo
b3ooooO=Woooo5mmonmcomooo7_goOOoeinWokSSoo_oo1omZooo_oQkmo]ocooNoOoO_oooo9oooooSkolkGomUOogoWooUigCo
oooooU]3oSo_on_QookOnYoo7_1DMmaoG]ooSOmko1oOgoo]WoCoOo[kRookoRooooW_ooWOkSoooook1ooh?loookOooW[okOWo
ooSoVWioVogoo[7om1WPooo2oco_oook3oooKCioooooo[oo7ooooPSooYo3R3ocm_oUWoooooooo1okO_ooo?o?ofoo9ooQoonS
OSooo5ScooQmmmnKooo_oimo1oogmOkCm`QonOookoko5omeg5om[oo7nook5_o[oogA_ooooo?MoOoookVo_ogmVQkQeocooAEa
So[_o;Yoko_ooooo3US?oSokoo_KokQoNO[oo3oooooOoOoomoomom3meobk1ojoiKKooo7dkocoM3nIoGooW5oooBooocSom5V0
kooS1imm_k_on[oooookooooOQk3oookooOMooo_AoQO5_^oookomkmoofoooooYoSooooUgoo_oooooEQohooockDoomoGo1ggn
RmoOoom]oooo[ooooo8ogooo5mooYe_o4oooomoWonooooomigoo_koomooSM3k_]oo[oiooooj[ooOoom6m3n_ooRogokZSOWoo
RmoooogmoooCGooooooZ_SoemgggoWnooWoOKGeogo5KWeokooO_oooek_WMkoomokoooGnoOKmooo9Yoooooo0SK]oO7go7^ooo
ooooooQ>1o\QWo3OmEmooQoWoo=_oaomoSgonooQo_ooOOooi^ooaooQoo2oI3]WoU3OmoSQ7moomQokoooooooOoOooOo1ko1oR
Joomoohoo]n79ROoocQo[ooooCo5kPYgoPooo_ogMmo?o5oocoooWo3OnoooooW1MnW39oooooom1]ko9Oco]?__nomooOoOQ]ok
WS]]gi^KgmoooOookmSooomoEoo5o5o[kminmMoookSMooomSioooIGokQgooooWogoomWoooooioQoooWom_Tooooo0o3oUQm2m
_W3o[ooooMQOeQooooooOcCko_n7[To?5^ooomooo_oWW=oWo<1ookOAooooo3mooo_ngSoo1okmGonomoooWoooooOoooooMoo_
oc[k]oOOoooOkKAmomoo_k_IoooOSmooMOoYooWSM7kOkkSeoocaoZoKooRmWooWoo;oQgoWoAooBWoooW[o[MQio?hoeooOmS@O
kEo]G_]goKooo_kQooooGoSMQooogookogooOooBgooo7m7ooMn7oko__Ao]Skm5o?O;1:bSoga1oSoOcocVFoooOUoI_o1Wooom
oUMo3oo_o_okSoSooomdooM3QNS^okmoo7oomoooo1Wo__oK20oa_o6oooooWooooooooSooUoS;ckkoo;k?eoooEnoo9ooooog3
ogooNgoooQk_oo3WoOoooooomOoO5oo[QQo_oooooooMO_kooooooomk]oomoG_oUoomOoomokoo1oo<oo>oooookm_ogooogS_o
oooS2okkooo73oomoonoIooQ7_o]oWCOokookmngkmookoQoooCooomo9Soo3POmoDooQioooEoOm[oooo[VomoooomoUoQooUoo
KRooo9o_YoSo3oonojoo1ooooRooooeooESOo_7mkoooQooogok_oPooO1oo_oKgSMoooooWM=GooooooSSWo]=oVoooS1kMgaok
go7?mOo=nkoooo`ooooooQWo5o_oMomo]oQ_So_5o;oomoo5K[_oo_ooLoooCoMoSo@oooCkUnGnkgooooQoWoeo_o\oomooomoo
GKogoOoGgkoookooomemWoogo_O[oo9Oo_oVo_ooOOonOKoooYooMc1goPoOO1_oooogoo9bomoo3oo:SmooOPc[o?gkooObONo3
ok_o=_ooUiQQmfOooooWMoomoSoO5oaCloSoEoo_kkoAS_OoooMooio=oQooo?KEcooogmWookMW5oOSoWkogoonoooSGOoo[ooo
oo?o9amoUooo0omZ_0ooRoYcooWoUo]omkomj2koonQOooQooomcomooonTOooo_ookoonmOOomaoU_ooOoOooooAoooooOoooko
_lcOoYog[o_oo=WQYgmoooo7ooWon]kooXoooSoTh?ooooMooO[9ooUSokooo_ooSoooooRoomokoooo_oUoo1Ikoo?oooRo9oO7
C1oooooo3o]jooko_3oLoUo1oooon7oo1kmUoWo3aolooNCo_o=oooo]oooomoo=_SoRooo7moooo_ooo;jkoOoKmnoS[aooooSl
oo3Co;oo_oWoeikooooooSo?oo9ooooooOmPmno3oooogk>3_]oogomooneoW_m=oooooOoWooogm_OooSoooEkion6onooo=coo
oo;m5o3oo9oko47oooooMmooA7Qo]oomkm7nkOoooo1oo=QGooloookbOk7oooooo0oQmoooo_go];k1moooS_Koooc_]O=ooPSo
oomWogGUoSoo[NZo`mo_o8GgmoOokooFo_oOloogOoo[gS7ojdoRooooogoooooUooW3<Smo123kgco9_kogSooKokoooooWoo0o
oo^ooSoooooooooWom7ooWomeoboooS5?OQ_nk_oog_Tooomk3eZoOomI6okoo9o3oooooo_oj3ooMoo[ocooo?WoCoeomgooooc
_mo<mWO[_O]Gomoooo;T\oo_moo4MoWoSo6WooOoomRKkoooo7OooFC1omooRY_OooS_c3k3oooooSUoomiiomooBoomoo\_noXn
5WV_oOoooooRoo;^o_oSOoooookgohoYogoo1ogooo_Omooo8ooniooo;NooomWf_oOo;moomoo3o]Ooooco_Yo1ooUo1oS1o1oo
AOWlooU_M[ooook4UogSooo1ooImok?g1_LQeoolioooo_oo;oSoUgoomGoo=Gon=_oG3_ooooooOmo3oWoYooPGoOo_oKomkoio
kooogoK]coCkWQo1oocoooOoMoaWooWooWo1Qo_ooK1oon1gOo_ooookoo7ooOo178[og_KooooSooo1UogooookooooQS_moOnO
o[_o?1oiPmU_Qmo3o_ooogooKoo;o7LoSogoO7omooog3lcSoo_oo3beo3o3WooooooomooiooooooooooMoo_ooooQOoO_oOooo
ooSg0]o1_oooa]A>o7Z_oooMo89kooooooo3oogioQk_omoEooo[aW=nom1Yo?o_oQmooonogoko_oOdG_oooPWRDPoookOcg?lo
Wooo_[ooO^noUooooEooReMSSeZo?ooEoo1omgSOoookoMooMmnkooo7oooQOoooo]=GfQoooOVSUkQoUogg?kmo[W__o[ogboom
onmmo_ooeP3ofc_ooO]oOoCnPoQo_o=oooOoEPooon[_?Qmo_oMoooo_<3OEOdoWeoS]gQooVoO_>_ooo_kkmoo0g7cgoooooooo
moPe1mkoS_=o_ojoQoooSCoo[boooomoooNm_oOWUoooooAioGoK0o?KoooooooomoogoGom_omoUoSooofomo;1Xmmnmooo[_O?
oooo7eo]OSomGoigoKT1onMogoo6ceo_om1[S1o_[om_ooBoooROWomS5ooWooiooW7kWYe_P7ScooMooooP5ooKool1Qoooomoo
7o?0oooocO\mogMKOonkooSooCQoWaOoT[ooemomofoaoIJ__ooooo[W;ooooeooooooocggggomS_o]Poo4noooonokmoomomQW
okookooooooej1o^ooNoWOe_k_m_oWo9oe_MooRaQ]OOkVooommoogPoAgoeomoGooo7o[ngoimoooW<T1oWfoioo[5ooOWioook
So1_oogo>go7oo8ooo=oooP4oWE3mOoonmOXoK_aocoocmWT1ooSSoook_moooo^oQO<_nogooommoOoWoooko2ookoZDoo_e1m:
ocMkmmo_ooo?gGoQkkSogoSgmoo]ooKoGOMoooOooS2oooSooamSSo3oocooooooo[okocomkooog?oEcoKPMgno[1oOklM[oo?o
[5okog`_WSonoomogKP7_Po97nUoO1og1oQoo3ooo_oP^7oooooQ?n3o_g7omo]ooeomPgo?3mKoooooo5onKOoooko]fooo1[]o
1Qoom]_ogooOooSQo[k?nnoWmoOgglo9ooU7n=oOOoonm5mooo[mOWoooKoo_ooZZ9Woo?oMgooo_gO_oooooi=o??oo[TogoGmo
oo[CEoooooooc<[mMm2ooWgooPWoOSQkooooooooo__oookoooooo7ooOo=WSK]Oooo]OooooSooooooogb_ooUo[OooNoVomo1a
ooooIkYo0ooioOOoQ?onomRVooo_o_jo3oooo_oooQoOooSooo7oooK>o<?1ooQSm?oomogoooooomS3ko]KPmooomoUookK>W_o
oo1UooomCCom]_eoMokmoWoogSk_SooQooo?_o_o1oao_og]oU1nooaoCoooomoKoOSo2SoocVMooWo?To9oomSooa_mKUo3oo_o
5oE_onoolmmoo3o_noooomPookO2oognoo_gK_oFom1oo3kooGkL[o_3o\oomooo_mUm3RoWa5ooPo[oQoo_SUoOmmooooooom_o
oomo_o3k5ookoo28onoWo_Soo1c7QooooOoZmm^oooomNogoeooooOc_RGooO]o_ong1oomoo_ogoomnO9om_okoo]Wb]Soo[_Oo
Qooo?oToooo]iYOogc][6[M7Coo[^oWOohWmooo?gookogcUooooofomK2ooWnOlooononoooookSnoOomkoooQcooeo^oo1Wooo
oomo09Mmo=koYoo7komjo1o1gmooogoogom3_obk_go1o1Tok;oome\o?o;oon1M_o7ooWcoooolo1omSoioo_ooooeGRo3SooQk
WMoo[^ooSoRoooom4oooo?o]omno5^goimoESoooRNgoom7o_oQoooookRoo4oYocoooY8oo_co:ioom?PaOooVocKooOoooOogo
5I?naSgoomomocoSWU_ofoZoQo2oo7W_omooooooQmBi8Edo5KS1ooWM_looomnoo4ooooko__oocogooLomoooV[3OGSBCPSooD
oc[oUm;NoOaOko4mooo=oo7nSo7Uoooooogi]Ogoo?OoooooW;0ooooiLoooookook]ooooGo1omcioRoomooOOnoKomoogooook
0[OoooOgoUgoo_7oQo7nkoo11oQoQcOoWQSnoooSOoooOo3Q_oomoMoO[Wokog3loPko_okikg0SnO1Po;QooooPo33ocooMoo7o
WOnommoakg]ooogmmcooiokooocooomSOoMooogIYo_mo1oooookkooonioo;QQoPo8ooommkkXobooki_onWoogoo]cO_m3gGOo
ooo_R2?oo5mo_oooOgoSgooooKoonog2o1omooS?RWWnooomooS_oooo0ooOcoI5momMVPOoKoUSomUmoUoooo_oJSSWoWooooOm
d<NmomWk_oc3og7oQooYBokooKokkokomoAeoo_EookoomoKooooCoo_ooooWoooOS03_cS3moooonmooo2ookocoKGo_kkoooQo
_o=ooo_ooo3ooooo5Onooooooo62mEmoookMAkS<gc5MoooXoOo_oo[5W5omgkoo9oonomio__nk_oo3MSoooooocSGk0o7ooono
1egoEmGo1o2moSkk;1O7onoOoMKoo[Wooom1oioooolooo_o5_o3C_hUooionoogSoookooQoo3EOocoKemoko_moom14_5ooQ?M
oo3m3gWomWooWom31koSoooo1o_oioUo3oooooo2moO_oWY_ckoSmaoo_ooooAmoooQoXko_oQomo=mo1OocSogooooomoocmooo
_Oo@_ookokTk5ooo9mS_oeooYooonkoS_ooo7mo0onoWcoao]VSiooAWoooSg]WoOgoooO?oo3okoOUmmgm9=omoooomoo58b_3m
1ooRBm[o5_Oo?RkomoMo[ooom1ooQoUoMgZoQofo_ooogoSgoo7ooggo2_o45_QIMooNooogooo_OoomOoook1ooocoool]o?g_o
oWe9[QoUomooM_moAEoonOoooooOoPooa]_ooooooSo0OPlofooo=]mie2_o_oookOU?OoGoooioU5oloo11KmN59]S_3onooO3b
oooooGQomQooNcoooiomgoo?okooookooooOooooooo6o3oooonkoTg;OoomoKoooooo?oeogomoWookoS7oo__EoRooRooOkSEk
ooGomoogoooooomooWo?ooOoon[okono?^oo_mo3o5MoXckWSooooolo9gPo[Tocjoooooo_iE]GOmSkmoooM_o_ookkoOoegooW
QomEk9SO]ooc?Xom_>loo1gmomoo__noooUoo3o3oooS<onLm]ogoAkooOocWoV=?ookQoSooofko=3g3oWoomoU]mooo_EoooXo
oooook\j]mooOoWmfoooolKo]oooVSookgOoMoWoSoogomcSoYOo5=?omCkoPooobooooO[7oSookclo1oo1OKn?YSoOSkoHoSoo
ogkomoSo_o=ooommooo_WoOoooCgoo61oiO_;oogoSbooo]oQ]oocooWo1cSGo3oooomIoQoo?SoooRmooooUoomoWoWolocoSSo
OmooMoR_okooimol]ooo\WCkoQiVoom2nmgooaYgoo3QoO5oooPkooolo_Pgoon_ok1oooog3ckom]ooooooOomoeWTQooooo]ko
omoSocGWoco3oOogo>oook0ookmoRooYk_kmooolKUm__UoooQomW1oSooooSoOoogooQoo_oWSRokgooogoSoSaK_ooooo5ooog
MSSokogonoooWooooooomoFnogoc_oooOooooCUooooQ30goookcbg5oooooomOkoK__VooCooooGoooU7oWoKooom^moookmoK7
noo;UoooUioookWSoo;oWkVoQoooY61oooomgXo_ooooomoCiooonoooooo^[o3Wgoo5ooo3oSZOO4JoS_iCMO3ooo1oimgoYo0o
1oSooO1WmokooooooSoog?koooomoomOgCO_oooogGooooooo?oOoom3Uoo;oooO[_KomoomooLOMKOVmkomooooROoQMkoooo_o
omoofVDo]o^anoomokmooookogoWoeUoooo_ooo[o0g_Soo_oocooOmgVmo1oZooO_So>K_o__mooko_oooSooV_9?5oi5CooHnm
magoNn_Noi_2OoaPoORoS]ooMo_oooO1goooTUKmo3o4oVoVk]kVKoook?oooU5oo3ookWooOooooRokoOoO_g1RSooPoo[ooGoS
om[o3_l_ooooooKmoAmoooo_oOOoo]kOUooeoOMoR_kW3ooRo_Qogo_QoooooSooooG>oog8OkoGoonoooim^gboeoUT]ooSnook
c4nGe1okonAom9monogkoo]gomm_ooooc^oo_o;QoUon7oko[OMo[SMm;_ooY5o1oj>Oo5oaoo]?NoSo11oUgoo_o3oo;oLMoo_c
oooooaooRooo4gomomoo13oo__7o_Noo_o3ooc_oOooooooK1oooookWWooEC0oooooo2oPoCOWSego_ogogkooo8_ooogoC0kQo
oGooo_oRio5Googggmo_moooomoOQo8o?W_ooocono_3ogmkgo[3gWgoogooooSoaFonQmooSo2oonegKomoOk3oooo]o<oUoSo5
oo>iogooooonoo3GWokQoooOmooo7o5oooo;onCioeaSmQooSoWom__^7mW[jmoooQkogooUoonok_oooooo`oo:GmokoncBkmSo
oo_noYiko_ocooVm_O_oOYoo?omoIY1[ookmYo_3go7ko]okAooGgo_oOoo[oooIOo[gR?o_o_o[o_ooWgoo37o7JoOooRoooofo
WomoooomoKoo_OoOmoooOioOoU7ORO]ooooTGomooooMooSooo?MoQOooooooooo_6=oo1oooHkooookoooogoocmUogboeooooo
oWcoo]OkoooQo?o=]ooQoooo_ooooonOoOoo5okooom1oo=oOoog2;5omo1ooomnoooooooboo[3oomooo_ooooomOomG5moOooo
Ukg]0oO_oo8oo_oWoWoooOoomo0ogTWooooQoooRoO_oOnooooKgM\Oooo5kok_oooo7ooSNo1ooo0oo]ZooUog_MoWkk]?oo=co
9o_meW0Co>oocooWkgooo3ookoQomooUnoAno_o1oooOoOMZoooooooooOo_K6ooooo11oo9oomnMFoomoom0ikoo]1oooImoo1o
oo3oooOWmoo3OoQomo_onoooMmW=mOoLonoooooogo]oOoo[mA_oc[oimDooomkgeokomo5ooGmc2?oomT?Rmoommo=oOoo_noom
oolook93Om3kooogc_oooo_[_]kUooo[okoeoo1SCooooak_?o5U]_oYoog5Vcooo_7ooOomgoo_oooQooKQOooacooooooQ7mo:
ooOogoZOoaQooooo=3om_ooooooWoomooXc?oiooOkk3ooooG7oVoCoooooodOo_I8ooooookWooImgookkoOoAm>ooO3lokSoog
ko7BooooPo>7ooooooooMSoooOoOn_O]moo?ooMa1oo7Oooo_oWoRoWeWgoomooooOoOW_]oooWkoooo2Wooocmeo^ooooooooSo
4ooo15omKiOmKoOooooQ=_YKo;CoooolooROoonoSoWo^KooOoooO_o1MogoOgkooW=OkRoK_WmooOkUmooO_oo_oo[oPGooOo]
